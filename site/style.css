@import "stet/look";

@palette { color: #8a3f6b; gray: warm }

:root {
  --font-heading: "Iowan Old Style", "Palatino Linotype", Palatino, Georgia, "Liberation Serif", serif;
  --radius: 10px;

  --background: light-dark(#f6efe2, #171624);
  --card: light-dark(#fffcf5, #211f31);
  --band: light-dark(#f8f1e3, #272539);
  --rule: light-dark(#ddd0b8, #3f3c57);

  --ada: light-dark(#bf431d, #ff9a70);
  --otto: light-dark(#17668f, #6cc4f0);
  --love: light-dark(#c42d69, #ff7fb0);
  --paradox: light-dark(#9a1fb8, #e59bff);
  --settled: light-dark(#e2f1d9, #22402f);
  --hiding: light-dark(#8a6a2a24, #d9c08a22);
  --glow: light-dark(#f9d9df, #4d2c47);
}

/* Whatever belongs to one partner takes their color from here. */
.ada { --who: var(--ada) }
.otto { --who: var(--otto) }

.gift-0 { --gift: light-dark(#b97d00, #ffd35c) }
.gift-1 { --gift: light-dark(#2f8a4a, #7fdc9a) }
.gift-2 { --gift: light-dark(#5a55c9, #b3b0ff) }

/* Icons go with the text around them, except on the drawings, which scale their own. */
svg[width="24"]:not(.glyph) { width: 1.15em; height: 1.15em }
p, h3 { margin: 0 }

/* A scroll bar that came with one more card would make the chart narrower under the pen. */
html { overflow-y: scroll }

.page { max-width: 88rem; margin: 0 auto; padding: 0 clamp(0.5rem, 2vw, 2rem) 3rem }

/* The keys can draw on a chart that's off the screen, and the page mustn't follow the cards then. */
.page:has(#chart:focus) { overflow-anchor: none }

.masthead {
  display: flex;
  flex-wrap: wrap;
  align-items: center;
  gap: 0.5rem 1rem;
  padding: 0.7rem 0;
  border-bottom: 1px solid var(--rule);
}

.masthead h1 { margin: 0 auto 0 0; font-size: 1.4rem; font-style: italic; font-weight: 500 }

.opening { display: flex; flex-wrap: wrap; align-items: start; gap: 0.5rem 1rem; margin: 0.9rem 0 }
.premise { flex: 1 1 28rem; margin: 0 }
.premise h2 { font-size: 1.7rem; font-weight: 600 }
.premise small { margin-right: 0.3rem; color: var(--love); font-size: 1.05rem; font-variant: small-caps; letter-spacing: 0.05em }
.premise p { max-width: 62rem; margin-top: 0.2rem; font: 1.08rem/1.4 var(--font-heading); color: var(--foreground) }

.desk { display: grid; grid-template: "chart goals" auto "meetings goals" 1fr / minmax(0, 1fr) 21rem; column-gap: 1rem }
.desk-goals { grid-area: goals }
.desk-chart { grid-area: chart }
.desk-meetings { grid-area: meetings }

.sheet {
  background: var(--card);
  border: 1px solid var(--rule);
  border-radius: var(--radius);
  box-shadow: 0 2px 10px #3a2a1010;
}

/* A notice may name thousands of weeks, and its buttons have to stay in reach. */
.toast > span { max-height: 30dvh; overflow-y: auto }

h2, h3 { font-family: var(--font-heading) }

.telling { display: grid; gap: 0.8rem; max-width: 68rem; margin: 2rem auto 0; padding-top: 0.5rem }
.telling h2 { margin: 0; font-size: 1.6rem; font-style: italic; font-weight: 500; text-align: center }

@media (width < 68rem) {
  /* Nothing that grows goes above the chart, or the chart would move under the pen. */
  .desk { grid-template: "chart" "goals" "meetings" / minmax(0, 1fr) }
  .desk-goals { margin-top: 0.7rem }
}

@media (width < 44rem) {
  .masthead { gap: 0.2rem }
  .masthead nav { order: 1; width: 100%; justify-content: space-between }
  .premise h2 { font-size: 1.35rem }
  .premise p { font-size: 1rem }
}
