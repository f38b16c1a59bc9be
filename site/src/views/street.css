/* The town has its own light, whatever the page's theme is. */
#street { display: block; width: 100%; --ada: #d9532a; --otto: #2584b5 }

.sky { fill: color-mix(in oklab, color-mix(in oklab, #b5dcf0, #ffcfa8 var(--twilight)), #1d1b3c var(--night)) }
.stars, .moon { fill: #fff5d6 }
.sun { fill: color-mix(in oklab, #ffd35c, #ff8f5a var(--twilight)) }
.hills { fill: color-mix(in oklab, #a3c293, #2a3050 var(--night)) }
.sea { fill: color-mix(in oklab, #6aa9c9, #232c58 var(--night)) }
.road { fill: color-mix(in oklab, #dcc7a1, #5a5270 var(--night)) }
.verge { fill: color-mix(in oklab, #55794f, #232742 var(--night)) }

.legs { fill: none; stroke: #33293a; stroke-width: 3.5; stroke-linecap: round }
.coat { fill: var(--who); stroke: var(--who); stroke-width: 1.5; stroke-linejoin: round }
.face { fill: #e9b78f }
.eye, .hair { fill: #4a2a22 }

.carried { color: var(--who) }
.carried circle { fill: #fffcf5; stroke: var(--who); stroke-width: 1.5 }
.hoard { color: #8a7a5c }
.bubble { fill: #fffcf5; stroke: currentColor; stroke-width: 1.5; stroke-linejoin: round }
.lying { color: #33293a }
.love { color: #fff }
.love :global(.glyph) { fill: #e0457f }
