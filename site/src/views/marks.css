polyline { fill: none; stroke-linecap: round; stroke-linejoin: round }
text { text-anchor: middle; font-family: var(--font-sans) }

.life { stroke: var(--who); stroke-width: 3.5 }
.arrow, .badge { fill: var(--who) }
.initial { fill: var(--card); font-size: 13px; font-weight: 700 }

.glow { stroke: var(--glow); stroke-width: 38 }
.heart { color: var(--card) }
.heart :global(.glyph) { fill: var(--love) }

.count, .caption {
  fill: var(--who);
  stroke: var(--card);
  stroke-width: 3;
  paint-order: stroke;
  font-size: 12px;
  font-weight: 700;
}

.caption { font: italic 13px var(--font-heading) }

.marker { color: var(--who) }
.shape { fill: var(--card); stroke: var(--who); stroke-width: 2; stroke-dasharray: 4 2.5; transition: fill 0.25s }
.marker.done { color: var(--card) }
.marker.done .shape { fill: var(--who); stroke: var(--card); stroke-dasharray: none }
