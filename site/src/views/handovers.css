ol {
  display: grid;
  grid-template-columns: repeat(auto-fill, minmax(17.5rem, 1fr));
  gap: 0.6rem;
  margin: 0.7rem 0 0;
  padding: 0;
  list-style: none;
}

.never { margin-top: 0.7rem; padding: 1.5rem; border: 1px dashed var(--rule); border-radius: var(--radius); text-align: center; color: var(--muted-foreground) }

.meeting, .visit { margin: 0; padding: 0.6rem 0.75rem }
.meeting:focus { outline: 2px solid var(--love) }
header { display: flex; flex-wrap: wrap; align-items: baseline; justify-content: space-between; gap: 0 0.3rem }
h3 { font-size: 1rem; white-space: nowrap }
h3 :global(svg) { margin-right: 0.3rem; color: var(--love); fill: var(--love); font-size: 0.8em }
.visit h3 :global(svg) { color: var(--who); fill: none }
b { color: var(--who); font-weight: 600 }
.counts, .visitor { font-size: 0.72rem; white-space: nowrap }
.whereabouts { font: italic 0.92rem var(--font-heading); color: var(--muted-foreground) }

.choice { display: flex; align-items: center; gap: 0.25rem; margin-top: 0.4rem }
.keepsake { display: flex; align-items: center; gap: 0.3rem; margin-right: auto; font-size: 0.85rem }
.keepsake :global(svg) { color: var(--gift) }
button { border: 1px solid var(--rule); padding-inline: 0.45rem; color: var(--who); font-size: 0.78rem; background: none }
button[aria-pressed="true"] { background: var(--who); border-color: var(--who); color: var(--card) }
.outcome { margin-top: 0.15rem; font-size: 0.8rem; text-align: right }
.paradox { color: var(--paradox) }
