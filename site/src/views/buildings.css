/* The street sets --night, from 0% to 100%. */
.walls { fill: color-mix(in oklab, #fbf1dc, #4a4668 var(--night)) }
.roof { fill: color-mix(in oklab, var(--tiles, #b8604a), #2b2744 var(--night)) }
.chapel, .station { --tiles: #5d7189 }
.library, .cafe { --tiles: #5f8a6e }
.windows { fill: color-mix(in oklab, #8aa4b5, #ffd977 var(--night)) }

text { fill: #fff7e8; font: italic 13px var(--font-heading); text-anchor: middle }
