.verdict { margin-bottom: 0.6rem; padding: 0.9rem; border-color: var(--love); background: var(--glow); text-align: center }
h3 { font-size: 1.2rem }
h3 :global(svg) { display: block; margin: 0 auto 0.2rem; color: var(--love); fill: var(--love); font-size: 1.6rem }

.hint { margin-top: 0.5rem }
.hint p { margin-bottom: 0.5rem; padding-left: 0.7rem; border-left: 3px solid var(--rule); font-size: 0.88rem }

@media (prefers-reduced-motion: no-preference) {
  h3 :global(svg) { animation: beat 0.7s 3 }
}

@keyframes beat { 30% { scale: 1.35 } }

.verdict button { margin: 0.6rem 0.15rem 0 }
