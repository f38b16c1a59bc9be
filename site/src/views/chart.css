#chart { display: block; width: 100%; cursor: crosshair; user-select: none; touch-action: none }

.reach { fill: var(--who); opacity: 0.11 }
.nib { fill: none; stroke: var(--who); stroke-width: 2; pointer-events: none }
.reading { fill: var(--muted-foreground); font: italic 13px var(--font-heading) }

#chart:focus:not(:focus-visible) { outline: none }
#chart:not(:focus-visible) .cursor, #chart:focus-visible .hovered { display: none }

/* The tall chart fills a phone, so a finger has to be able to scroll past it. */
#chart.tall { max-width: 30rem; margin: 0 auto; touch-action: pan-y pinch-zoom }

/* The browser scrolls to keep something on the screen still, and that mustn't be a mark that moves. */
#chart > :global(*) { overflow-anchor: none }
