polyline { fill: none; stroke-linecap: round; stroke-linejoin: round }
text { text-anchor: middle; font-family: var(--font-sans) }

.life { stroke: var(--who); stroke-width: 3.5 }
.arrow, .badge { fill: var(--who) }
.initial { fill: var(--card); font-size: 13px; font-weight: 700 }

.hiding-place { color: var(--muted-foreground) }
.shelf { stroke: var(--hiding); stroke-width: 36 }

.glow { stroke: var(--glow); stroke-width: 38 }
.heart { color: var(--card) }
.heart :global(.glyph) { fill: var(--love) }

.count, .caption, .warning-label {
  fill: var(--who);
  stroke: var(--card);
  stroke-width: 3;
  paint-order: stroke;
  font-size: 12px;
  font-weight: 700;
}

.caption { font: italic 13px var(--font-heading) }

.emblem { color: var(--who) }
.shape { fill: var(--card); stroke: var(--who); stroke-width: 2; stroke-dasharray: 4 2.5; stroke-linejoin: round; transition: fill 0.25s }
.marker.done .emblem { color: var(--card) }
.marker.done .shape { fill: var(--who); stroke: var(--card); stroke-dasharray: none }

/* A new thread's beads drift the way that its keepsake travels, and then rest to spare the battery. */
.thread { stroke: var(--gift); stroke-width: 4; stroke-dasharray: 0.1 6.9 }
.thread.paradox { fill: var(--paradox); fill-opacity: 0.1; stroke: var(--paradox); stroke-width: 2; stroke-dasharray: 9 5 }
.warning-label { fill: var(--paradox); font-size: 13px; font-weight: 700 }

@media (prefers-reduced-motion: no-preference) {
  .thread { animation: drift 1.1s linear 12 }
}

@keyframes drift { to { stroke-dashoffset: -14 } }
