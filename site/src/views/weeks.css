nav { display: flex; flex-wrap: nowrap; align-items: center; gap: 0.2rem }

nav button {
  position: relative;
  display: grid;
  place-items: center;
  width: 2.25rem;
  min-width: 0;
  flex-shrink: 1;
  height: 2.25rem;
  padding: 0;
  border: 1.5px solid transparent;
  border-radius: 2rem;
  font: 600 1rem var(--font-heading);
}

nav button > :global(*) { position: absolute; margin: 0 }
nav button:hover { border-color: var(--rule) }
nav button[aria-current="true"] { border-color: var(--foreground); background: var(--card) }
nav .solved { color: var(--card); font-size: 0.8rem }
.solved :global(svg) { color: var(--love); fill: var(--love); font-size: 1.4rem; translate: 0 1px }
.solved span { z-index: 1 }

form { display: grid; grid-template-columns: auto 4.5rem auto; align-items: center; gap: 0 0.4rem; margin: 0 }
label { font-size: 0.88rem }
input { width: 100% }

/* It takes the form's width, so the field doesn't move when it appears. Drawing can change its
   words, so it keeps to one line, or the chart would move. */
form p { grid-column: 1 / -1; contain: inline-size; font-size: 0.8rem; white-space: nowrap }
