@import "stet/look";

@palette { color: #b8433a; gray: warm }

:root {
  --font-heading: "Iowan Old Style", "Palatino Linotype", Georgia, "Liberation Serif", serif;
  --radius: 10px;
  --paper: #fbf6ec;
  --line: #e6dac3;
}

body { background: var(--paper) }

.page {
  max-width: 110rem;
  margin: auto;
  padding: 0 1.25rem 1.25rem;
  background: var(--paper);
}

.page > header {
  display: flex;
  align-items: center;
  gap: 0 2rem;
  height: 4.75rem;
}

.page > header [role="tablist"] { flex: none }

hgroup { display: block; margin: 0 auto 0 0 }
hgroup p { margin: 0 }
h1 { margin: 0; font-size: 1.65rem; white-space: nowrap }

/* The stage, with the controls beside it */

.house {
  display: grid;
  grid-template: minmax(0, 1fr) auto / minmax(0, 1fr) 20rem;
  gap: 0.75rem 1.25rem;
  height: max(34rem, 100dvh - 6rem);
  padding: 0;
}

.stage { position: relative }
.picker { display: contents }

.stage canvas {
  position: absolute;
  width: 100%;
  height: 100%;
  border-radius: 14px;
  box-shadow: 0 2px 10px #4a301030;
}

.zoom { position: absolute; top: 0.75rem; left: 0.75rem; background: #fffdf8e6 }

.overlay { position: absolute; inset: 0; overflow: clip; pointer-events: none }

.handle {
  position: absolute;
  width: 7rem;
  height: 7rem;
  translate: -50% -50%;
  border-radius: 50%;
  cursor: grab;
  pointer-events: auto;
  touch-action: none;
  user-select: none;
}

.handle::before {
  content: "";
  position: absolute;
  inset: calc(50% - 0.45rem);
  border: 2px solid white;
  border-radius: 50%;
  background: #2f6fde;
  animation: beckon 1.8s ease-out infinite;
}

.handle.held { cursor: grabbing }
.handle.held::before { animation: none }

.tip {
  position: absolute;
  bottom: 4.6rem;
  right: 4.4rem;
  width: max-content;
  max-width: 6rem;
  padding: 0.3rem 0.6rem;
  border-radius: 10px 10px 2px 10px;
  font-size: 0.85rem;
  font-weight: 600;
  line-height: 1.25;
  color: white;
  background: #33291f;
}

.tip.ahead { inset: 2.9rem auto auto 7rem; max-width: 8rem; border-radius: 2px 10px 10px }

@keyframes beckon {
  from { box-shadow: 0 0 0 0 #2f6fde99 }
  to { box-shadow: 0 0 0 1.4rem #2f6fde00 }
}

@media (prefers-reduced-motion) {
  .handle::before, .verdict, .search-card { animation: none !important }
}

aside {
  grid-area: 1 / 2 / 3;
  display: flex;
  flex-direction: column;
  gap: 0.9rem;
  min-height: 0;
}

.blurb { margin: 0; font: italic 1.1rem / 1.3 var(--font-heading) }

.controls, .editor { display: grid; gap: 0.75rem }
:is(.controls, .editor) fieldset { display: grid; gap: 0.3rem; margin: 0; padding: 0; border: 0 }

legend, .footfalls h2 {
  margin: 0 0 0.25rem;
  padding: 0;
  font: 600 0.75rem var(--font-sans);
  letter-spacing: 0.08em;
  text-transform: uppercase;
  color: var(--muted-foreground);
}

.slider { display: grid; grid-template-columns: 4.2rem 1fr 4.2rem; align-items: center; gap: 0.5rem }
.slider input { grid-area: 1 / 2; width: 100%; min-width: 0; height: 1.75rem }
.slider b { text-align: end; font-variant-numeric: tabular-nums; white-space: nowrap }

.buttons { display: flex; gap: 0.5rem }
.buttons .primary { flex: 1 }

/* The editor */

.tools { display: flex; flex-wrap: wrap; gap: 0.35rem }
.tools > button { flex: auto }

/* The padding leaves room for focus rings, which scrolling would cut off. */
.editing aside, aside:has(.last-walk) { position: relative; margin: -0.25rem; padding: 0.25rem; overflow-y: auto }
.editing canvas { cursor: pointer }
.editing .blurb { display: none }
.editing .footfalls { flex: none; min-height: 0 }
.editing .editor { padding-bottom: 0.75rem; border-bottom: 1px solid var(--line) }
.editor fieldset { min-width: 0 }
.editor fieldset .tools { margin-top: 0.2rem }

.choices { display: flex; gap: 2px }

.choices label {
  position: relative;
  display: block;
  flex: 1;
  border-radius: 6px;
  font-size: 0.85rem;
  line-height: 2rem;
  text-align: center;
  white-space: nowrap;
  background: #efe7d6;
}

.choices input { position: absolute; inset: 0; width: 100%; height: 100%; margin: 0; opacity: 0; cursor: pointer }
.choices label:has(:checked) { font-weight: 700; color: #33291f; background: #ffd23e }
.choices label:has(:focus-visible) { z-index: 1; outline: 2px solid var(--primary); outline-offset: 1px }

/* Footfalls, and the verdict */

.last-walk { display: grid; grid-template-columns: 1fr 5.6rem; align-items: center; gap: 0.5rem }
.last-walk :is(p, label) { margin: 0; font-size: 0.85rem; line-height: 1.3 }

.footfalls { display: flex; flex-direction: column; min-height: 5rem }
.footfalls p { margin: 0 }
.footfalls ol { position: relative; margin: 0; padding: 0; overflow-y: auto }

.footfalls li {
  display: flex;
  align-items: center;
  gap: 0.5rem;
  margin: 0;
  padding: 0.22rem 0;
  border-bottom: 1px solid var(--line);
}

.footfalls .place::first-letter { text-transform: uppercase }
.footfalls small { margin-inline-start: auto; white-space: nowrap; color: var(--muted-foreground) }

.stride {
  flex: none;
  width: 1.4rem;
  border-radius: 50%;
  font-size: 0.75rem;
  line-height: 1.4rem;
  text-align: center;
  color: white;
}

.stride.red { background: #d8432f }
.stride.blue { background: #2f6fde }

.hop {
  flex: none;
  padding: 0 0.3rem;
  border: 2px solid;
  border-radius: 0.7rem;
  font-size: 0.75rem;
  line-height: calc(1.4rem - 4px);
  background: white;
}

.hop.red { color: #d8432f }
.hop.blue { color: #2f6fde }

.verdict, .search-card {
  --tone: #8a5a00;
  position: absolute;
  top: 1rem;
  right: 1rem;
  display: grid;
  justify-items: start;
  gap: 0.55rem;
  width: min(19.5rem, 46%);
  padding: 0.9rem 1.1rem 1rem;
  border-radius: 12px;
  background: #fffdf8;
  box-shadow: 0 4px 18px #4a301038;
  animation: arrive 300ms ease-out;
}

.verdict.home { --tone: #2f6b33 }
.verdict.tumble { --tone: #8e2470 }
.verdict h2 { margin: 0; font-size: 1.35rem; color: var(--tone) }
.verdict p, .search-card p { margin: 0 }

.news { font-weight: 600 }
.searching { display: flex; align-items: center; gap: 0.6rem; width: 100% }
.searching span { flex: none; font-variant-numeric: tabular-nums }
.searching progress { flex: 1; min-width: 0 }

@keyframes arrive {
  from { opacity: 0; translate: 0 -0.5rem }
}

aside > footer { display: flex; flex-wrap: wrap; gap: 0.25rem; margin-top: auto }

.done { display: inline-flex; color: #2f6b33 }
.done svg { stroke-width: 3.5 }

dialog.tries { width: 52rem; max-width: calc(100vw - 1.5rem) }
dialog.help { width: 34rem }
dialog h2 { margin: 0 }

/* The replay strip */

.replay { display: flex; align-items: center; gap: 0.6rem }
.replay [aria-pressed="true"] { color: white; background: var(--primary) }
.clock { width: 2.9rem; text-align: end; font-variant-numeric: tabular-nums; white-space: nowrap }

.chart {
  position: relative;
  display: grid;
  flex: 1;
  place-items: center;
  height: 3.75rem;
  border-radius: 8px;
  overflow: clip;
  background: #33291f;
}

.chart p { margin: 0 0.75rem; font-size: 0.85rem; line-height: 1.2; color: #d9ccb6 }
.chart svg, .chart input { position: absolute; inset: 0; width: 100%; height: 100%; margin: 0 }
.chart line { vector-effect: non-scaling-stroke }
.chart .tick { stroke: #ffffff70; stroke-dasharray: 2 3 }
.chart .playhead { stroke: white; stroke-width: 3 }

/* The chart draws the slider's thumb, as its playhead. */
.chart input { opacity: 0; cursor: ew-resize }
.chart input::-webkit-slider-thumb { width: 2px }
.chart input::-moz-range-thumb { width: 2px }
.chart:has(:focus-visible) { outline: 2px solid var(--primary); outline-offset: 2px }

@media (max-width: 70rem) {
  .page > header { flex-wrap: wrap; height: auto; padding-block: 0.6rem }
  .page > header [role="tablist"] { order: 1; width: 100%; overflow-x: auto }
  .house { height: max(30rem, 100dvh - 8rem) }

  /* In a narrower picture the card would hide the flag's foot, so it goes underneath. */
  .stage { display: flex; flex-direction: column }
  .stage canvas { position: static; flex: 1 0 0; min-height: 0 }
  .verdict, .search-card { position: static; width: auto; margin-top: 0.75rem }
}

@media (max-width: 56rem) {
  .page { padding-inline: 0.75rem }
  .page > header { column-gap: 0.25rem }
  h1 { font-size: 1.3rem }
  .house { display: flex; flex-direction: column; height: auto }
  .stage canvas { flex: none; height: min(24rem, 52dvh) }
  .buttons { order: -1 }

  /* The editor comes just below the picture, which stays in sight as the rest scrolls under it. */
  .editing .stage, .editing aside { display: contents }
  .editing canvas { position: sticky; top: 0; z-index: 2; order: -2 }
  .editing .editor { order: -1 }
  .editing :is(.verdict, .search-card) { margin-top: 0 }
  :root:has(.editing) { scroll-padding-top: calc(min(24rem, 52dvh) + 0.5rem) }
}

/* Keeping the sliders still. The lengths in variables come from steady.stet. */

/* However much goes from the page or the controls, they stay long enough to be scrolled as they were. */
.page::after, aside::after { content: ""; position: absolute; top: 0; left: 0; width: 1px; pointer-events: none }
.page::after { height: calc(100dvh + var(--page-scroll)) }

.vacancy { display: none }

@media (width > 56rem) {
  aside::after { height: calc(100% + var(--aside-scroll)) }

  /* A scroll bar goes in the page's margin, so the sliders keep their width as it comes and goes. */
  .editing aside, aside:has(.last-walk) { margin-right: -1.25rem; padding-right: 0 }
  aside > * { width: 20rem }
}

@media (max-width: 56rem) {
  :root { scrollbar-gutter: stable }

  /* The card is above the sliders here, so it leaves its space when one of them clears it. */
  .cards { display: flex; flex-direction: column; min-height: var(--card-height) }

  .vacancy {
    display: grid;
    flex: 1;
    place-items: center;
    margin: 0.75rem 0 0;
    padding: 0 0.75rem;
    border: 2px dashed var(--line);
    border-radius: 12px;
    font-size: 0.85rem;
    color: var(--muted-foreground);
  }

  .editing .vacancy { margin-top: 0 }
}
