#chart { display: block; width: 100%; cursor: crosshair; user-select: none; touch-action: none }

.reach { fill: var(--who); opacity: 0.11 }
.nib { fill: none; stroke: var(--who); stroke-width: 2; pointer-events: none }
.reading { fill: var(--muted-foreground); font: italic 13px var(--font-heading) }

#chart:focus:not(:focus-visible) { outline: none }
#chart:not(:focus-visible) .cursor, #chart:focus-visible .hovered { display: none }
