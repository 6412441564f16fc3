@import "stet/look";

@palette { color: #3e1f9c; gray: warm }

:root {
  color-scheme: light;
  --paper: #fdf8ec;
  --desk: #efe5cf;
  --rule: #d6c8aa;
  --pink: #ff48b0;
  --blue: #3866e4;
  --violet: #3e1f9c;

  /* The inks themselves are too bright for small text. */
  --pink-text: #bf146f;
  --blue-text: #2450c0;

  --radius: 6px;
  --font-heading: "Iowan Old Style", "Palatino Linotype", Palatino, Georgia, "Liberation Serif", serif;
}

body, .studio { background: var(--desk); color: #2c1d5c; }

.heart { color: var(--pink-text); }
.plume { color: var(--blue-text); }

/* The frame */

.studio { display: grid; grid-template-rows: auto minmax(0, 1fr); height: 100dvh; padding: 0 1.25rem 1.25rem; }
.studio > header { display: flex; align-items: center; gap: 0.25rem; padding: 0.7rem 0; }
.studio > main { display: flex; gap: 1.25rem; }

h1 { margin: 0 auto 0 0; font-size: 1.9rem; font-weight: 600; font-style: italic; color: var(--violet); }
h1 .heart { color: #e82492; }

/* The scales */

.easel {
  --least-height: 170px;
  position: relative;
  flex: 1;
  min-width: 0;
  display: grid;
  grid-template: minmax(var(--least-height), 1fr) auto / minmax(0, 1fr);
  background: var(--paper);
  border-radius: 3px;
  box-shadow: 0 1px 2px #4a351433, 0 10px 28px -12px #4a351466;
}

/* If the window has no room for both the scales and their figures, the page scrolls. */
.easel:not(.printing) { min-height: min-content; }

#stage, .plate { position: relative; grid-area: 1 / 1; width: 100%; height: 100%; contain: size; user-select: none; }
.plate { mix-blend-mode: multiply; stroke-linecap: round; stroke-linejoin: round; }
#stage.combing { cursor: grab; touch-action: none; }
#stage:focus-visible { outline-offset: -6px; }
#stage:focus:not(:focus-visible) { outline: none; }
.comb { fill: none; stroke: var(--violet); stroke-width: 6px; stroke-dasharray: 1.5 5; vector-effect: non-scaling-stroke; opacity: 0.6; }

.lifter { position: absolute; top: 1rem; right: 1rem; }
.lifter:not(.primary), [role="tabpanel"] > button:not(.primary), .row > button:not(.primary) { background: var(--paper); border: 1px solid var(--rule); color: inherit; }

.ledger { --figure: 1.35rem; --middle: 7rem; --gap: 1rem; container-type: inline-size; list-style: none; margin: 0; padding: 0 1rem 1rem; display: grid; gap: 0.2rem; }
.ledger li { display: grid; grid-template-columns: 1fr var(--middle) 1fr; align-items: baseline; gap: var(--gap); margin: 0; }
.ledger .side:first-child { text-align: right; }

/* Two of the longest figures are about 13 ems wide. In a broader font than that, the unit can wrap. */
.ledger b { display: inline-block; font: 600 min(var(--figure), (100cqi - var(--middle) - 2 * var(--gap)) / 13) var(--font-heading); font-variant-numeric: lining-nums tabular-nums; }
.ledger small { margin: 0 0.4rem; color: inherit; }
.ledger small, .verdict { font-size: 0.72rem; font-weight: 600; letter-spacing: 0.1em; text-transform: uppercase; }

.verdict { padding: 0.2rem 0; text-align: center; color: var(--violet); border: 1px dashed; border-radius: 1rem; }
.verdict.level { color: var(--paper); background: var(--violet); border: 1px solid var(--violet); }

/* The tools */

.toolbar { display: flex; }
.toolbar > button { color: inherit; }

.tools { flex: none; width: 22.5rem; display: flex; flex-direction: column; }
.tools [role="tablist"] { flex: none; gap: 0; }
.tools [role="tab"] { flex: 1; justify-content: center; padding-inline: 0; font: 600 1.1rem var(--font-heading); }
.tools [role="tab"][aria-selected="true"] { color: var(--violet); }
.tools [role="tabpanel"] { display: flex; flex-direction: column; gap: 0.7rem; margin: 0 -0.25rem; padding: 0.8rem 0.25rem 0.25rem; overflow-y: auto; }
.tools [role="tabpanel"] > * { flex: none; margin-block: 0; }
.tools p { margin: 0; font: italic 1.05rem/1.3 var(--font-heading); }
.tools p.keys { font-size: 0.9rem; }

#bench { flex: none; align-self: center; width: min(100%, 38dvh); aspect-ratio: 1; background: var(--paper); border-radius: 50%; overflow: visible; touch-action: none; user-select: none; }
#bench.punching { width: min(100%, 31dvh); cursor: crosshair; }
#bench > path, .emblem { fill: var(--pink); fill-rule: evenodd; }

#bench > .aim { fill: none; stroke-width: 0.025; stroke-linejoin: round; pointer-events: none; }
#bench:is(:hover, :focus-visible) > .aim { stroke: var(--violet); }
#bench:focus:not(:focus-visible) { outline: none; }

.handle { fill: var(--blue); stroke: var(--paper); stroke-width: 0.025; outline: none; cursor: grab; }
.handle:hover, .handle:focus-visible { fill: var(--paper); stroke: var(--violet); stroke-width: 0.05; }

.choices { display: grid; grid-auto-flow: column; grid-auto-columns: minmax(0, 1fr); grid-template-columns: none; gap: 0.35rem; margin: 0; padding: 0; border: 0; }
.choices legend { margin-bottom: 0.35rem; padding: 0; }
.choices legend, .slider span, .width label { font-size: 0.72rem; font-weight: 600; letter-spacing: 0.1em; text-transform: uppercase; }
.choices button, .width button { flex-direction: column; white-space: normal; gap: 0.15rem; height: auto; padding: 0.35rem 0.1rem; font-size: 0.8rem; color: inherit; background: none; border: 1px solid var(--rule); box-shadow: none; }
.choices button:hover, .width button:hover { background: var(--paper); }
:is(.choices, .width) button[aria-pressed="true"] { background: var(--paper); border-color: var(--violet); box-shadow: inset 0 0 0 1px var(--violet); }

.emblem { width: 2.4rem; height: 2.3rem; overflow: visible; }
.emblem.quills { fill: none; stroke: var(--blue); stroke-width: 0.11; stroke-linecap: round; }
.emblem.vane { fill: var(--blue); }

.slider { display: grid; grid-template-columns: 6.8rem 1fr; align-items: center; }
.slider span { grid-area: 1 / 1; }
.slider input { grid-area: 1 / 2; width: 100%; accent-color: var(--violet); }
.numbered { display: grid; grid-template-columns: minmax(0, 1fr) 2.2rem; align-items: center; }
.numbered > span { text-align: right; font-variant-numeric: tabular-nums; }

.beam { display: grid; grid-template-columns: 6.8rem 1fr; align-items: center; gap: 0.4rem 0.5rem; padding: 0.55rem 0.75rem; border: 1px solid var(--rule); border-radius: var(--radius); }
.beam h2 { margin: 0; font: 600 1.15rem var(--font-heading); }
.beam .numbered, .beam p { grid-column: 1 / -1; }
.beam legend, .beam p:empty { position: absolute; clip-path: inset(50%); }

/* The print */

.easel.printing { --least-height: 0px; padding: 1rem 1rem 0; background: #2c1d5c; }
.easel .zoomable-frame { background: none; border: 0; border-radius: 0; }
.easel:has(.map) { grid-template-columns: minmax(0, 1fr) auto; column-gap: 1rem; }
.easel > footer { grid-column: 1 / -1; padding: 0.6rem; text-align: center; font: italic 1.05rem var(--font-heading); color: var(--paper); }
.easel > footer p { margin: 0; }
.notice { color: #ffd98a; }
.fine-line { display: flex; flex-wrap: wrap; justify-content: center; align-items: baseline; gap: 0.2rem 0.5rem; margin-top: 0.2rem; }
.fine-line button { font-family: var(--font-sans); font-style: normal; color: #2c1d5c; background: #ffd98a; }

/* A thin border's map is stretched, so that its pages can still be pressed. */
.map { --room: 12rem; position: relative; align-self: start; display: grid; grid-template-columns: repeat(var(--columns), minmax(0, 1fr)); grid-auto-rows: minmax(0, 1fr); width: calc(var(--room) * min(1, 1.4 * var(--shape))); height: clamp(2.5rem, var(--room) / var(--shape), 1.4 * var(--room)); background: var(--paper); }
.map img { position: absolute; width: 100%; height: 100%; }
.map button { position: relative; container-type: inline-size; height: auto; min-height: 0; padding: 0; color: inherit; background: #fdf8ec66; border: 0; border-radius: 0; box-shadow: inset 0 0 0 0.5px var(--violet); }
.map button:hover { background: none; }
.map button[aria-pressed="true"] { z-index: 1; background: none; box-shadow: inset 0 0 0 2px var(--violet), 0 0 0 2px #ffd98a; }
.map button:focus-visible { outline-color: white; }
.map span { padding: 0 0.15em; font-size: min(0.8rem, 50cqw); line-height: 1.2; background: var(--paper); border-radius: 2px; }
.map [aria-pressed="true"] span { color: var(--paper); background: var(--violet); }
.map.crowded button:not(:hover, [aria-pressed="true"]) span { visibility: hidden; }

.width { display: grid; grid-template-columns: 6.8rem minmax(0, 1fr) 4rem; align-items: center; column-gap: 0.35rem; }
.width p { grid-column: 1 / -1; color: var(--pink-text); }

.swatch { display: flex; margin: 0.2rem; }
.swatch::before, .swatch::after { width: 1.4rem; height: 1.4rem; border-radius: 50%; mix-blend-mode: multiply; }
.swatch:not(.blue)::before { content: ""; background: var(--pink); }
.swatch:not(.pink)::after { content: ""; background: var(--blue); }
.swatch.both::after { margin-left: -0.65rem; }

.downloads button { flex: 1; }

@media (pointer: coarse) {
  .keys { display: none; }
}

/* A contrast theme replaces every background, and inks can't be seen without their paper. */

@media (forced-colors: active) {
  .easel:not(.printing)::before { content: ""; grid-area: 1 / 1; }
  .easel::before, .map, .swatch { forced-color-adjust: none; background: var(--paper); }
  .swatch { border-radius: 1rem; box-shadow: 0 0 0 2px var(--paper); }
  .ledger { margin-top: 0.4rem; }
}

/* On a phone, the scales stay in view while the tools scroll beneath them. */

@media (max-width: 52rem) {
  .studio { display: block; height: auto; min-height: 100dvh; padding: 0 0.6rem 1.5rem; }
  .studio > header { flex-wrap: wrap; justify-content: center; padding-bottom: 0.3rem; }
  .studio > main { flex-direction: column; gap: 0.4rem; }

  h1 { width: 100%; font-size: 1.55rem; text-align: center; }

  .easel { flex: none; grid-template-rows: max(var(--least-height), min(74vw, 36dvh)) auto; }
  .easel.printing { padding: 0.5rem 0.5rem 0; }
  .easel:has(.map) { column-gap: 0.5rem; }
  .easel > footer { font-size: 0.9rem; }
  .map { --room: clamp(5rem, 1.2rem * max(var(--columns), var(--rows)), 9.5rem); }

  .tools { width: auto; }
}

/* In a short window, scales that stayed in view would leave the tools no room. */

@media (max-width: 52rem) and (orientation: portrait) and (min-height: 30rem) {
  .easel { position: sticky; top: 0; z-index: 2; }
  html { scroll-padding-top: 50dvh; }
  html:has(.map) { scroll-padding-top: 60dvh; }
}

@media (max-width: 52rem) and (orientation: landscape) {
  .easel { grid-template-rows: 70dvh auto; }
}

/* A large phone that's held sideways keeps the tools beside the scales, with less to spare round them. */

@media (width > 52rem) and (max-height: 30rem) {
  .studio { padding: 0 0.6rem 0.6rem; }
  .studio > header { padding: 0.2rem 0; }
  .easel { --least-height: 190px; }
  .tools { width: 20rem; }
}

/* On a phone, held either way, the figures are compact, and the zoom buttons have a row of their own under the page. */

@media (max-width: 52rem), (max-height: 30rem) {
  .lifter { top: 0.4rem; right: 0.4rem; min-height: 1.8rem; padding: 0 0.6rem; font-size: 0.75rem; }

  .ledger { --figure: 1rem; --middle: 5.8rem; --gap: 0.5rem; padding: 0 0.4rem 0.5rem; }
  .ledger small { position: absolute; left: 0; clip-path: inset(50%); }
  .verdict { padding: 0; font-size: 0.62rem; }

  .easel .zoomable { display: grid; grid-template: minmax(0, 1fr) auto / minmax(0, 1fr); row-gap: 0.25rem; }
  .easel .zoomable > .zoomable-buttons { position: static; justify-self: end; }
}

/* Print all pages. The sizes are those of design/paper.stet. */

@page a4 { size: 210mm 297mm; margin: 0; }
@page a4-sideways { size: 297mm 210mm; margin: 0; }
@page a3 { size: 297mm 420mm; margin: 0; }
@page a3-sideways { size: 420mm 297mm; margin: 0; }
@page letter { size: 215.9mm 279.4mm; margin: 0; }
@page letter-sideways { size: 279.4mm 215.9mm; margin: 0; }
@page tabloid { size: 279.4mm 431.8mm; margin: 0; }
@page tabloid-sideways { size: 431.8mm 279.4mm; margin: 0; }

.printout.a4 { page: a4; }
.printout.a4.sideways { page: a4-sideways; }
.printout.a3 { page: a3; }
.printout.a3.sideways { page: a3-sideways; }
.printout.letter { page: letter; }
.printout.letter.sideways { page: letter-sideways; }
.printout.tabloid { page: tabloid; }
.printout.tabloid.sideways { page: tabloid-sideways; }

.printout { display: none; }

@media print {
  :root:has(.printout), body:has(.printout), .studio:has(.printout) { display: block; height: auto; min-height: 0; padding: 0; background: none; }
  body > :not(.studio), .studio > :has(~ .printout) { display: none; }
  .printout { display: block; }

  /* A browser rounds its page's size. Without the clip, a sliver of margin would shrink a page, or add a blank one. */
  .printout > div { height: 100vh; overflow: clip; contain: strict; break-inside: avoid; }
  .printout > div + div { break-before: page; }

  /* An image's size is rounded to whole pixels too. So it has one for each 0.1 mm, and is scaled to true size. */
  .printout img { display: block; max-width: none; transform-origin: 0 0; scale: calc(96 / 254); }
}
