ul { display: grid; grid-template-columns: auto auto; margin: 0.7rem 0 0; padding: 0.5rem 0.4rem 0; border-top: 1px solid var(--rule); list-style: none }
li { display: flex; align-items: center; gap: 0.3rem; margin: 0; color: var(--muted-foreground); font-size: 0.8rem }
svg { width: 1.9rem; height: 1.9rem; flex: none }

.love { color: var(--love) }
.love :global(.glyph) { fill: var(--love) }
.beads { stroke: var(--gift); stroke-width: 5; stroke-dasharray: 0.1 8; stroke-linecap: round }
.loop { fill: var(--paradox); fill-opacity: 0.1; stroke: var(--paradox); stroke-width: 2; stroke-dasharray: 7 4 }
.shelf { fill: var(--hiding) }
