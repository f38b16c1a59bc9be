nav { display: flex; align-items: center; gap: 0.2rem }

button {
  position: relative;
  display: grid;
  place-items: center;
  width: 2.25rem;
  height: 2.25rem;
  padding: 0;
  border: 1.5px solid transparent;
  border-radius: 2rem;
  font: 600 1rem var(--font-heading);
}

button > :global(*) { position: absolute; margin: 0 }
button:hover { border-color: var(--rule) }
button[aria-current="true"] { border-color: var(--foreground); background: var(--card) }
.solved { color: var(--card); font-size: 0.8rem }
.solved :global(svg) { color: var(--love); fill: var(--love); font-size: 1.4rem; translate: 0 1px }
.solved span { z-index: 1 }
