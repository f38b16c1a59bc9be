ul { display: grid; grid-template-columns: repeat(auto-fit, minmax(18rem, 1fr)); gap: 0.5rem; margin: 0; padding: 0; list-style: none }
li { margin: 0 }

.goal { padding: 0.65rem 0.8rem 0; overflow: hidden }
h3 { margin-bottom: 0.3rem; font-size: 1.1rem }
h3 :global(svg) { margin-right: 0.35rem; color: var(--gift) }
em { font-weight: 400 }

.step { display: flex; gap: 0.4rem; font-size: 0.84rem; line-height: 1.45 }
.step :global(svg) { flex: none; margin-top: 0.15em }
.tick, b { color: var(--who) }
.errand, .limit { padding: 0 0.85rem }
.limit { --who: var(--love) }

.advice { margin: 0.5rem -0.8rem 0; padding: 0.4rem 0.8rem; background: var(--band); font: italic 0.98rem/1.25 var(--font-heading) }
.done .advice { background: var(--settled) }
.paradox .advice { color: var(--paradox) }
