.day { fill: transparent }
.day.shaded { fill: var(--band) }
.hour { stroke: var(--rule); stroke-width: 0.6; opacity: 0.6 }
.road { stroke: var(--rule); stroke-width: 1.2 }
.clock, .place { color: var(--muted-foreground) }

text { fill: var(--foreground); font: 14px var(--font-heading) }
.day-name { font-size: 15px; font-style: italic; text-anchor: middle }
.below { font-size: 10px; text-anchor: middle }
