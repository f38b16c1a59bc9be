/* The two diaries are the facing pages of one book. */
.book { display: grid; grid-template-columns: 1fr 1fr; overflow: hidden }
.diary { padding: 1.4rem clamp(0.8rem, 3vw, 2.6rem) 1.8rem; font-family: var(--font-heading) }
.diary.ada { background: linear-gradient(to left, #0000001a, transparent 1.6rem) }
.diary.otto { background: linear-gradient(to right, #0000001a, transparent 1.6rem) }

h3 { color: var(--who); font-size: 1.5rem; text-align: center }
.direction { color: var(--muted-foreground); font-style: italic; text-align: center }

ol { margin: 0.8rem 0 0; padding: 0; list-style: none }
li { margin: 0; padding: 0.5rem 0.6rem; border-top: 1px solid var(--rule); font-size: 1.08rem; line-height: 1.4 }
li.now { background: color-mix(in oklab, var(--who) 9%, transparent) }
.when { color: var(--who); font-size: 0.95rem; font-variant: small-caps; letter-spacing: 0.04em }
.when :global(svg) { margin-left: 0.4rem; color: var(--love); fill: var(--love); font-size: 0.7rem }
mark { padding: 0.05rem 0.45rem; border-radius: 1rem; background: var(--paradox); color: var(--card); font: 600 0.75rem var(--font-sans) }

.keep { margin-top: 0.6rem; text-align: center }

@media (width < 44rem) {
  .book { grid-template-columns: 1fr }
  .diary.ada { background: linear-gradient(to top, #0000001a, transparent 1.2rem) }
  .diary.otto { background: linear-gradient(to bottom, #0000001a, transparent 1.2rem) }
}
