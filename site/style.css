@import "stet/look";

@palette { color: #e0a84a; gray: warm }

:root {
  --font-heading: "Iowan Old Style", "Palatino Linotype", Palatino, Georgia, "Liberation Serif", serif;
  --font-size: 15px;
  --brass: #e9b95c;
  --water: #62c9e0;
  --silt: #c4934c;
  --good: #8fd6a0;
  --bad: #ff8f7d;
  --page-background: #161212;
  --panel: #221c1b;
  --rule: #40352f;
}

body { background: var(--page-background) }

.page {
  /* The picture is kept short enough for the strip under it to show. */
  max-width: clamp(1080px, (100dvh - 170px) * 1200 / 720 + 390px, 1900px);
  margin: 0 auto;
  padding: 0 20px 24px;
  background: none;
}

.page > header {
  display: flex;
  flex-wrap: wrap;
  align-items: center;
  gap: 8px 16px;
  padding: 10px 0;
}

h1 { margin: 0 auto 0 0; color: var(--brass); font-size: 1.8rem; letter-spacing: 0.01em }
h2 { font: 700 1.45rem / 1.2 var(--font-heading) }

.options { display: flex; align-items: center; gap: 20px; font-size: 0.9rem }
.options label { gap: 7px }

nav { display: flex; gap: 6px }

nav button {
  display: grid;
  place-content: center;
  width: 48px;
  height: 46px;
  border: 1px solid var(--rule);
  border-radius: 6px;
  text-align: center;
  font-weight: 600;
  line-height: 1.15;
}

nav .stars { font-size: 0.75rem }
nav button:hover { background: var(--panel) }
nav button[aria-current="true"] { border-color: var(--brass); background: #3a2d1a }

main {
  display: grid;
  grid-template-columns: minmax(0, 1fr) 330px;
  grid-template-rows: auto auto 1fr;
  gap: 10px 20px;
  align-items: start;
}

canvas { display: block; width: 100%; aspect-ratio: 1200 / 720; border-radius: 8px }

aside { display: grid; grid-row: 1 / 4; grid-column: 2; gap: 12px }
aside hgroup p { font-size: 0.93rem; line-height: 1.4 }

.bad { color: var(--bad) }

aside section, .planner, .strip, .best {
  display: grid;
  margin: 0;
  gap: 10px;
  padding: 14px;
  border: 1px solid var(--rule);
  border-radius: 8px;
  background: var(--panel);
}

.planner fieldset { display: flex; flex-flow: row nowrap; gap: 6px; margin: 0; padding: 0; border: 0 }
.planner legend { margin-bottom: 4px; padding: 0 }
.planner legend, .water span { font-size: 0.9rem; font-weight: 600 }

.choice {
  position: relative;
  display: flex;
  flex: 1;
  align-items: center;
  justify-content: center;
  gap: 6px;
  padding: 7px 4px;
  border: 1px solid #5a4c43;
  border-radius: 6px;
  font-size: 0.87rem;
  line-height: 1.15;
  cursor: pointer;
}

/* The radio button is unseen, and covers its label. */
.choice input { position: absolute; inset: 0; width: 100%; height: 100%; margin: 0; opacity: 0; cursor: pointer }
.choice small { display: block }
.choice:hover { border-color: var(--brass) }
.choice:has(:checked) { border-color: var(--brass); background: #3a2d1a }
.choice:has(:focus-visible) { outline: 2px solid var(--brass); outline-offset: 2px }
.balls .choice { flex: auto }

.globe {
  flex: none;
  aspect-ratio: 1;
  border-radius: 50%;
  background: radial-gradient(circle at 35% 30%, #f0a482, #c8553a 45%, #5c2016);
}

.water { gap: 2px }
.water span { display: flex; justify-content: space-between }
.water output { color: var(--water) }
.water input { accent-color: var(--water) }
.forecast { min-height: 2lh; font-size: 0.9rem }
.planner:disabled > :not(button) { pointer-events: none }
.planner > button { width: 100%; min-height: 42px; font-size: 1.05rem }

/* It keeps its room during a flush, so that the contract under it stays put. */
.foreman { min-height: 36px }
.foreman .row { --gap: 6px }
.foreman p { margin: 0; color: var(--brass); font: italic 1.05rem / 1.3 var(--font-heading) }
.foreman p:not(:empty) { margin-top: 8px }

.strip { align-items: center; min-height: 80px; padding-block: 10px; outline: none }
.gauges { display: flex; flex-wrap: wrap; align-items: center; gap: 8px 20px }
.motion { width: 6.5rem; font: 700 1.4rem var(--font-heading) }

.forces {
  display: grid;
  flex: 1 1 16rem;
  grid-template-columns: auto 1fr 2.2rem;
  align-items: center;
  gap: 2px 10px;
}

.bar { overflow: hidden; height: 10px; border-radius: 5px; background: #0f0c0c }
.bar > div { height: 100%; background: var(--silt); transition: width 250ms linear }
.bar.push > div { background: var(--water) }

.report { display: flex; flex-wrap: wrap; align-items: center; gap: 8px 16px }
.account { flex: 1 1 18rem }
.account strong { font: 700 1.2rem var(--font-heading) }
.account p { font-size: 0.93rem }

.star { color: #5f5249 }
.star.lit { color: var(--brass) }
.report .stars { font-size: 2rem; line-height: 1 }

.tally ul { display: grid; gap: 9px; margin: 0; padding: 0; list-style: none }
.tally li { display: grid; grid-template-columns: 1.4rem 1fr auto; align-items: center; font-size: 0.93rem }
.tally .star { grid-row: span 2; font-size: 1.1rem }
.tally strong { font-variant-numeric: tabular-nums }
.tally .bar { grid-column: 2 / 4; height: 6px }
.tally .goal .bar > div { background: var(--good) }
.tally .broken .bar > div { background: var(--bad) }
.tally .broken :is(.star, strong) { color: var(--bad) }
.tally p { margin: 0 }
.spill, .earlier { font-size: 0.87rem }
.census { font-size: 0.78rem; font-variant-numeric: tabular-nums }

.books { display: grid; grid-template-columns: minmax(0, 1fr); gap: 16px; container-type: inline-size; isolation: isolate }
.books h3 { margin: 0; font: 700 1.1rem / 1.3 var(--font-heading) }

.tried { position: relative }
.tried > header { display: flex; align-items: center; justify-content: space-between }
.tries { max-height: 17rem; scroll-padding-bottom: 44px }
.more { display: flex; align-items: center; gap: 4px; margin: 0; color: var(--brass); font-size: 0.9rem; font-weight: 600 }

/* While there are rows below, the foot of the list fades out over an arrowhead. */
.goes-on::before, .goes-on::after { content: ""; position: absolute; z-index: 2; pointer-events: none }
.goes-on::before { inset: auto 0 0; height: 44px; background: linear-gradient(transparent, var(--page-background) 85%) }
.goes-on::after { inset: auto auto 4px calc(50% - 6px); width: 12px; height: 12px; border: solid var(--brass); border-width: 0 3px 3px 0; rotate: 45deg }

/* Where the logbook and the tries are narrow, what happened goes on a second line of each row. */
@container (width < 600px) {
  .books :is(table, tbody) { display: block }
  .books thead { display: block; position: sticky; top: 0; z-index: 1; background: var(--page-background) }
  .books tr { display: grid; grid-template-columns: var(--columns); border-bottom: 1px solid var(--rule) }
  .logbook { --columns: 5fr 9fr 4fr 7fr 8fr 7fr }
  .tries { --columns: 14fr 4fr 7fr 8fr 7fr; max-height: 16rem }
  .books tr > * { height: auto; padding: 5px 0 0; border: 0; font-size: 0.87rem; box-shadow: none }
  .books thead tr > * { padding-bottom: 5px; font-size: 0.8rem }
  .logbook tr > :first-child { text-align: start }
  .books tbody tr > .what-happened { grid-area: 2 / 1 / 3 / -1; padding: 0 0 5px; color: var(--muted-foreground) }
  .logbook tbody tr > .what-happened { grid-column-start: 2 }

  /* Its heading is left for screen readers. A column's class doesn't reach that, so it's found by name. */
  .books thead tr > [aria-label="What happened"] { position: absolute; clip-path: inset(50%) }
}

.best { display: flex; flex-wrap: wrap; align-items: center; justify-content: space-between }
.best p { margin: 2px 0 0; font-size: 0.93rem }
.restore { display: grid; gap: 2px }

/* It has room of its own at the foot of the page, so nothing stays hidden behind it. */
.notice {
  position: sticky;
  bottom: 16px;
  z-index: 3;
  display: flex;
  align-items: center;
  gap: 16px;
  width: fit-content;
  margin: 10px auto 0;
  padding: 10px 16px;
  border: 1px solid var(--bad);
  border-radius: 8px;
  background: var(--panel);
  box-shadow: 0 4px 16px #000;
}

.notice button { flex: none }

.help { width: min(40rem, 94vw); max-width: none }
.help h2 { outline: none }
.help dl { display: grid; grid-template-columns: auto 1fr; gap: 10px 16px }
.help dt { color: var(--brass); font: 700 1.1rem / 1.3 var(--font-heading) }
.help dd { margin: 0 }

@media (prefers-reduced-motion: no-preference) {
  .report .star.lit { display: inline-block; animation: award 500ms backwards }
  .report .star:nth-child(2) { animation-delay: 200ms }
  .report .star:nth-child(3) { animation-delay: 400ms }
}

@keyframes award {
  from { opacity: 0; transform: scale(2.5) rotate(-70deg) }
}

@media (max-width: 900px) {
  .page { padding-inline: 10px }
  h1 { font-size: 1.5rem }
  nav { flex: 1 0 100% }
  nav button { flex: 1; width: auto }
  main { grid-template: none / minmax(0, 1fr) }
  aside { grid-area: auto }
}

/* On an upright phone or tablet, the picture stays in view while the controls scroll under it. */
@media (max-width: 900px) and (orientation: portrait) {
  :root { scroll-padding-top: 62vw }
  canvas { position: sticky; top: 0; z-index: 2; box-shadow: 0 0 0 6px var(--page-background) }
}

@media (max-width: 600px) and (orientation: portrait) {
  .options { flex: 1 0 100%; justify-content: space-between }
}

/* On a small or short screen that's held sideways, they scroll beside it. */
@media (560px <= width <= 900px) and (orientation: landscape), (width > 900px) and (height <= 570px) {
  main {
    /* The picture is kept short enough to fit under the header. */
    grid-template: auto auto 1fr / minmax(0, calc((100dvh - 115px) * 1200 / 720)) minmax(300px, 1fr);
    column-gap: 8px;
  }

  canvas { position: sticky; top: 8px; grid-row: 1 / 4 }
  aside { grid-area: auto }
}

/* A contrast theme replaces every color and drops backgrounds, so nothing here may rely on those. */
@media (forced-colors: active) {
  /* A star that isn't won has an outline drawn in its place. */
  .star, .star.lit { color: CanvasText; font-weight: 400 }
  .star:not(.lit, .broken *) { position: relative; visibility: hidden }
  .star:not(.lit, .broken *)::before { content: "☆"; position: absolute; visibility: visible }
  nav .stars { font-size: 0.9rem }

  .choice:has(:checked), .page button[aria-current="true"] {
    forced-color-adjust: none;
    border-color: Highlight;
    outline-color: CanvasText;
    background: Highlight;
    color: HighlightText;
  }

  .choice:has(:checked) small, [aria-current="true"] .star { color: HighlightText }

  /* Chromium can leave a button's children in the color that it was fading from. */
  .page button { transition: none }

  .globe { forced-color-adjust: none }

  .bar, .tally .bar { height: 10px; border: 1px solid }
  .bar > div { background: CanvasText !important }

  /* With no fade behind it, the arrowhead would cover text. The heading still counts the rows. */
  .goes-on::after { content: none }

  /* The theme has a color of its own for what's disabled, which mustn't be dimmed as well. */
  .page :disabled:not([type="radio"]) { opacity: 1 }
}
