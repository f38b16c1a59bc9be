.theater { overflow: hidden }

/* There's room for a long passage, so that the buttons stay still while the week plays. */
.subtitle { min-height: 5.2rem; padding: 0.5rem 1.5rem 0; font: 1.08rem/1.35 var(--font-heading); text-align: center }
.subtitle b { display: block; color: var(--who); font-variant: small-caps; letter-spacing: 0.04em }

.controls { display: flex; align-items: center; gap: 0.5rem 1rem; padding: 0.2rem 0.8rem 0.7rem }
input { flex: 1; min-width: 0 }

button { border: 1.5px solid var(--who); border-radius: 2rem; background: none; color: var(--who); box-shadow: none }
button[aria-pressed="true"] { background: var(--who); color: var(--card) }
button.otto :global(svg) { scale: -1 1 }

@media (width < 44rem) {
  .theater { display: flex; flex-direction: column }
  .subtitle { order: 1; min-height: 9rem; padding: 0 0.8rem 0.6rem }
  .controls { flex-wrap: wrap; justify-content: space-between; gap: 0.4rem }
  input { order: -1; flex-basis: 100% }
}
