@import "stet/look";

@palette { color: #f0a02a; gray: warm }

:root {
  --cream: #fbeed7;
  --faded: #c4a98a;
  --caramel: #f5ad3a;
  --line: #4a3020;
  --good: #9be3a8;
  --bad: #ff8f86;
  --font-heading: "Iowan Old Style", "Palatino Linotype", Palatino, Georgia, "Liberation Serif", serif;
  --font-size: 1rem;
  --radius: 0.7rem;
  color-scheme: dark;
  background: #150c0b;
}

body {
  background: radial-gradient(ellipse 70% 80% at 36% 38%, #2c1812, #150c0b 75%);
}

/* The frame */

main.dark {
  display: grid;
  grid-template: "header header" auto "stage panel" 1fr / minmax(0, 1fr) 23rem;
  column-gap: 2rem;
  max-width: 96rem;
  min-height: 100dvh;
  margin: 0 auto;
  padding: 1rem 2rem;
  background: none;
  color: var(--cream);
}

main > header {
  grid-area: header;
  display: flex;
  align-items: center;
  gap: 0.25rem;
}

h1 { margin: 0 auto 0 0; font-size: 1.7rem; font-weight: 400; letter-spacing: 0; }
h1 em { color: var(--caramel); white-space: nowrap; }

.stage { grid-area: stage; display: grid; place-items: center; }

#dome {
  width: min(100%, max(20rem, (100dvh - 5.5rem) / 0.88));
  aspect-ratio: 1000 / 880;
  touch-action: pan-y pinch-zoom;
  user-select: none;
}

#dome.handled { cursor: grab; touch-action: pinch-zoom; }
#dome.pointing { cursor: pointer; }
#dome.handled:active { cursor: grabbing; }

/* The panel */

.panel {
  grid-area: panel;
  align-self: center;
  display: flex;
  flex-direction: column;
  gap: 0.9rem;
  min-height: 39rem;
  outline: none;
}

.panel p { margin: 0; color: var(--faded); }
.panel p.lead { color: var(--cream); font: 1.4rem / 1.3 var(--font-heading); }
.panel > button { min-height: 3rem; }
.panel progress { width: 100%; }

main button:not(.primary, .plain, .ghost, .danger) { background: #3a2418; color: var(--cream); }
main button:not(.primary, .plain, .danger):hover { background: var(--line); }
button.primary { background: linear-gradient(#ffc955, #ee9a22); color: #2a1505; font-weight: 700; }
button.primary:hover:enabled { filter: brightness(1.08); }

.panel hgroup { margin: 0.4rem 0 0; }
.panel hgroup p { font-size: 0.75rem; letter-spacing: 0.12em; text-transform: uppercase; }
.panel h2 { margin: 0; color: var(--caramel); font: italic 2.3rem / 1.2 var(--font-heading); letter-spacing: 0; }

.progress { display: flex; align-items: end; justify-content: space-between; }
.domes { display: flex; gap: 0.35rem; margin: 0; padding: 0; list-style: none; }
.progress p { line-height: 1; }
.progress strong { color: var(--cream); font: 1.5rem / 1 var(--font-heading); }

.domes li {
  position: relative;
  width: 2.6rem;
  height: 1.5rem;
  margin: 0;
  border: 1px solid var(--line);
  border-radius: 2rem 2rem 0.2rem 0.2rem;
  font-size: 0.75rem;
  font-weight: 700;
}

.domes li[aria-current] { border-color: var(--caramel); }

.domes button {
  position: absolute;
  inset: -1px;
  display: grid;
  place-items: end center;
  width: auto;
  border-radius: inherit;
  background: var(--caramel);
  color: #2a1505;
  font: inherit;
}

.domes button:hover { filter: brightness(1.15); }

.looking-back { display: flex; align-items: center; justify-content: space-between; gap: 0.7rem; }

.sizer {
  display: grid;
  grid-template-columns: auto 1fr auto;
  align-items: center;
  gap: 0.2rem 0.7rem;
  padding: 0.7rem 0.9rem 0.9rem;
  border: 1px solid var(--line);
  border-radius: var(--radius);
}

.sizer p { grid-column: 1 / -1; display: flex; align-items: baseline; justify-content: space-between; }
.sizer input { width: 100%; min-width: 0; }
.berry-size { color: var(--cream); font: 1.9rem var(--font-heading); font-variant-numeric: lining-nums tabular-nums; }

/* The verdict */

.verdict { display: grid; gap: 0.4rem; }
.panel p.lead.good { color: var(--good); }
.panel p.lead.bad { color: var(--bad); }
.panel p.lesson { padding-inline-start: 0.7rem; border-inline-start: 2px solid var(--caramel); color: var(--cream); }

.ranking { margin: 0; padding: 0; list-style: none; }
.ranking li { margin: 0; }

.ranking button {
  display: grid;
  grid-template-columns: auto 1fr auto;
  align-items: center;
  gap: 0.7rem;
  width: 100%;
  padding: 0.35rem 0.7rem;
  border-radius: 0.5rem;
  font-variant-numeric: tabular-nums;
  text-align: start;
}

.ranking button:hover, .ranking [aria-pressed="true"] { background: #fbeed714; }
.ranking .swatch { width: 1rem; height: 1rem; border-radius: 50%; outline: 1px solid #fff3; }
.ranking em { margin-inline-start: 0.3rem; color: var(--caramel); }

.panel p.hint { font-size: 0.85rem; }

.key { margin: 0; }
.key > div { display: flex; height: 0.5rem; overflow: hidden; border-radius: 1rem; }
.key .swatch { flex: 1; }
.key figcaption { display: flex; justify-content: space-between; margin-top: 0.3rem; color: var(--faded); font-size: 0.8rem; }

.points { display: grid; grid-template-columns: 1fr 1fr; margin: 0; padding-top: 0.7rem; border-top: 1px solid var(--line); }
.points > div { display: block; }
.points dt, .points small { color: var(--faded); font: 0.85rem var(--font-sans); }
.points dd { margin: 0; font: 1.7rem var(--font-heading); }

.results { margin: 0; padding: 0; list-style: none; }
.results li { margin: 0; }
.results li + li { border-top: 1px solid var(--line); }
.results button { display: flex; align-items: center; gap: 0.5rem; width: 100%; padding: 0.6rem 0.3rem; text-align: start; }
.results button:hover { background: #fbeed714; }
.results button > span { display: grid; flex: 1; }
.results small, .results svg { color: var(--faded); }

@media (forced-colors: active) {
  /* The look exempts a pressed button from the forced colors, so ours would show through. */
  .ranking button[aria-pressed="true"] { background: Highlight; color: HighlightText; }
  .ranking em { color: inherit; }

  /* A swatch has to match the cage's shading. */
  .swatch { forced-color-adjust: none; }
  .ranking .swatch, .key > div { outline: 1px solid CanvasText; }
  .ranking [aria-pressed="true"] .swatch { outline-color: HighlightText; }
}

/* The dialogs */

dialog:is(.help, .notebook, .confirm) { border: 1px solid var(--line); background: #21130f; color: var(--cream); }
dialog:is(.help, .notebook, .confirm) p { color: var(--faded); }
dialog:is(.help, .notebook, .confirm) h2 { color: var(--caramel); font: italic 1.8rem var(--font-heading); outline: none; }

.shield { position: fixed; inset: 0; z-index: 10; margin: 0; }

dialog.notebook { width: 40rem; outline: none; }
.notebook > header { display: flex; align-items: center; justify-content: space-between; }
.notebook h2 { margin: 0; }
.notebook h3 { color: var(--faded); font: 0.75rem var(--font-sans); letter-spacing: 0.12em; text-transform: uppercase; }

.habits { font-variant-numeric: tabular-nums; }
.habits :is(table, thead, tr, th, td) { background: none; }
.habits th, .habits th * { color: var(--faded); white-space: normal; }
.habits td { padding-block: 0.3rem; }
.habits tbody tr:last-child { color: var(--caramel); font-weight: 700; }

.lessons { display: grid; grid-template-columns: repeat(auto-fit, minmax(12rem, 1fr)); gap: 0.7rem 1rem; padding: 0; }
.lessons li { display: grid; margin: 0; padding-inline-start: 0.7rem; border-inline-start: 2px solid var(--caramel); }
.lessons small { color: var(--faded); }

.batches { margin: 0; padding: 0; list-style: none; }

.batches > li {
  display: flex;
  flex-wrap: wrap;
  align-items: center;
  justify-content: space-between;
  gap: 0.4rem 0;
  margin: 0;
  padding: 0.7rem 0;
  border-top: 1px solid var(--line);
}

.batches h4, .batches strong { width: 60%; margin: 0; font: 1.15rem var(--font-heading); }
.batches strong { width: 40%; text-align: end; }
.batches p { width: 100%; margin: 0; font-size: 0.85rem; text-align: end; }
.choices, .unfinished { display: flex; align-items: center; gap: 0.6rem; margin-inline-start: auto; color: var(--faded); }

/* In a short window the cage stays in view while the panel scrolls. */
@media (max-height: 44rem) and (min-width: 40.01rem) {
  h1 { font-size: 1.35rem; }
  .stage { position: sticky; top: 0.5rem; align-self: start; }
  .panel { align-self: start; min-height: 0; padding-top: 0.7rem; }
}

@media (max-width: 52rem) and (orientation: portrait), (max-width: 40rem) {
  main.dark {
    grid-template: "header" auto "stage" auto "panel" 1fr / minmax(0, 1fr);
    padding: 0.6rem 1rem 1.5rem;
  }

  h1 { font-size: 1.25rem; }
  .stage { margin: 0 -1rem 0.4rem; }
  #dome { width: min(100%, 64dvh); }
  .panel hgroup { display: flex; flex-flow: row-reverse wrap; align-items: baseline; column-gap: 0.7rem; margin: 0; }
  .panel hgroup p { font-size: 0.68rem; letter-spacing: 0.05em; }
  .panel h2 { margin-inline-end: auto; font-size: 1.5rem; }
  .panel p { font-size: 0.9rem; }
  .sizer { padding: 0.4rem 0.7rem 0.6rem; }
  .berry-size { font-size: 1.4rem; }
  .panel { align-self: start; min-height: 0; gap: 0.7rem; }
  .panel p.lead { font-size: 1.2rem; }
}

/* On a phone, the habits' six columns have to fit without scrolling sideways. */
@media (max-width: 34rem) {
  main > header > button:not(.icon) { padding-inline: 0.3rem; font-size: 0.9rem; }
  main > header > button:not(.icon) svg { display: none; }
  dialog.notebook { max-width: calc(100vw - 0.5rem); padding: 0.8rem 0.6rem; }

  /* The look pulls this button into the padding, by more than there is here on a touch screen. */
  .notebook > header > button { margin-inline-end: -0.4rem; }

  .habits { margin-inline: 0; padding-inline: 0; }
  .habits :is(th, td) { padding-inline: 0.15rem; font-size: 0.75rem; }
  .habits th { font-size: 0.68rem; }
  .habits td:first-child { white-space: normal; }
}

@media (max-width: 22rem) {
  h1 { font-size: 1.05rem; }
  .domes li { width: 2.1rem; }
}
