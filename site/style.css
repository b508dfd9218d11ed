@import "stet/look";

@palette { color: #2aa7c9 }

:root {
  --font-size: 14px;
  --radius: 8px;
  color-scheme: dark;
  background: #050d17;
}

.app {
  --panel: light-dark(#fff, #0a1725);
  --rule: light-dark(#d5dfe7, #1b3044);
  --faint: light-dark(#52687a, #8fa8bc);
  --shallows: light-dark(#e4f3fa, #0f3550);
  --deeps: light-dark(#f6fafc, #06101c);
  --descent: light-dark(#0b83b0, #52d1f5);
  --bottom: light-dark(#7755cc, #b8a2ff);
  --ascent: light-dark(#d4502a, #ff9470);
  --selected: light-dark(#946b00, #ffdf6e);
  --muted: light-dark(#eef3f7, #14283b);
  --secondary: light-dark(#e6edf3, #1b3349);
  --accent: light-dark(#e6edf3, #1b3349);
  --background: light-dark(#fff, #050d17);
  --card: var(--panel);
  --popover: var(--panel);
  --border: var(--rule);
  --muted-foreground: var(--faint);
  --mixed: light-dark(#16876b, #74e3c0);

  display: grid;
  grid-template: auto minmax(0, 1fr) / minmax(0, 1fr);
  gap: 10px;
  height: 100dvh;
  min-height: 680px;
  padding: 10px 14px 14px;
  background: var(--background);
  font-variant-numeric: tabular-nums;
}

/* Whatever belongs to a phase takes its colour from --phase. */
.descent { --phase: var(--descent) }
.bottom { --phase: var(--bottom) }
.ascent { --phase: var(--ascent) }

.keyed::before {
  content: "";
  display: inline-block;
  width: 12px;
  height: 3px;
  margin-right: 6px;
  border-radius: 2px;
  background: var(--phase);
  vertical-align: middle;
}

/* The frame */

.masthead { display: flex; flex-wrap: wrap; align-items: center; gap: 8px 6px }
.masthead h1 { display: flex; align-items: center; gap: 8px; margin: 0 12px 0 2px; font-size: 19px }
.masthead h1 svg { color: var(--descent) }
.masthead select { width: auto; max-width: 16rem }

.summary { display: flex; flex-wrap: wrap; gap: 6px 20px; margin: 0 4px 0 auto }

dl > div { display: block }
dt { color: var(--faint); font-size: 12px; font-weight: 400 }
dd { margin: 0; font-size: 15px; font-weight: 600; white-space: nowrap }

/* The right-hand column always has room for the layers' table. */
.app > main {
  display: grid;
  grid-template:
    "profile timeline" minmax(290px, 4fr)
    "profile details" minmax(0, 5fr) / minmax(0, 10fr) minmax(650px, 11fr);
  gap: 10px;
}

.profile { grid-area: profile }
.timeline { grid-area: timeline }
.details { grid-area: details }

.panel {
  display: flex;
  flex-direction: column;
  border: 1px solid var(--rule);
  border-radius: 10px;
  background: var(--panel);
}

.panel > header { display: flex; flex-wrap: wrap; align-items: center; gap: 6px 12px; padding: 8px 10px 4px 14px }
.panel > footer { display: flex; flex-wrap: wrap; gap: 2px 14px; padding: 4px 14px 8px; color: var(--faint); font-size: 12px }
.panel h2 { margin: 0; font-size: 15px }

/* What the tabs share */

.details > [role="tablist"] { flex: none; padding: 0 14px }
.details > [role="tabpanel"] { display: flex; flex: 1; flex-direction: column; gap: 10px; min-height: 0; margin: 0; padding: 10px 14px; overflow: auto }
.details p { margin: 0 }
.hint { color: var(--faint); font-size: 12px }

.controls { display: flex; flex-flow: row wrap; align-items: end; gap: 6px 8px; max-width: none }
.controls label { gap: 2px; color: var(--faint); font-size: 12px; font-weight: 400 }
.controls input:not([type="range"]) { width: 5rem; font-size: 14px }
.controls select { width: auto; min-width: 7rem; font-size: 14px }
.controls > button { align-self: end; margin-block: 0 }
.controls .end { margin-left: auto }

/* This stays on the page for screen readers while it's empty, but takes no room. */
.outcome:empty { position: absolute }

.figures { display: flex; flex-wrap: wrap; gap: 6px 22px; margin: 0 }

.rows { flex: 1 1 0; min-height: 9rem; --row-background: var(--panel) }

/* Up to this width data_table makes the rows into cards, which keep their own spacing. */
@media (width > 48rem) {
  .rows :is(td, th) { padding-inline: 8px; font-size: 13px }
  .rows tbody tr:has(td + td) { height: auto }
  .rows tbody tr:has(td + td) > td { height: auto; padding-block: 5px; vertical-align: top }

  /* A table gives all its spare width to its last column, whose figures would stand far off. */
  .layers table { max-width: 610px }
}

.rows small { display: block; color: var(--faint) }
.rows tr:has(.boundary) { color: var(--faint) }
.rows tr:has([aria-current="true"]) { --row-background: color-mix(in srgb, var(--selected) 16%, var(--panel)) }
.rows .link { text-align: start; text-decoration: none; white-space: inherit }
.rows .boundary { margin-left: 14px; color: inherit }
.rows .prose { white-space: normal }

/* Remove keeps away from the layer's name, so that a finger can't press it by mistake. */
.rows .by-hand { display: flex; justify-content: space-between; font-weight: 400 }

/* What the charts share */

.chart { position: relative; flex: 1; min-height: 0 }
.chart > svg { position: absolute; inset: 0; width: 100%; height: 100%; touch-action: none; user-select: none }
.chart text { fill: var(--faint); font-size: 11px }

.shallows { stop-color: var(--shallows) }
.deeps { stop-color: var(--deeps) }
.sea { fill: url(#sea) }
.grid { stroke: var(--faint); stroke-opacity: 0.13 }
.tick { text-anchor: middle }
.tick.depth { text-anchor: end; dominant-baseline: central }
.trace { fill: none; stroke: var(--phase); stroke-width: 1.75; stroke-linecap: round; stroke-linejoin: round }
.blank { fill: var(--panel) }
.band { fill: var(--selected); fill-opacity: 0.16 }

/* Text that may cross a line has a dark outline. */
.haloed { stroke: var(--panel); stroke-width: 4; stroke-opacity: 0.75; stroke-linejoin: round; paint-order: stroke }

@media (width < 1240px) {
  .summary { column-gap: 12px }
  .summary dd { font-size: 13px }

  /* Where the profile's header wraps, its zoom shares the last row. */
  .profile .zoom { order: 1 }
}

/* A narrow window has the panels one above another, and scrolls. */

@media (width < 1100px) {
  .app { height: auto; padding-inline: 8px }
  .summary { flex-basis: 100%; justify-content: space-between; column-gap: 6px; margin: 0 4px }
  .masthead select { flex: 1 1 9rem; min-width: 0 }
  .app > main { grid-template: "profile" max(540px, 78dvh) "timeline" 340px "details" auto / minmax(0, 1fr) }
  .details > [role="tablist"] { overflow-x: auto }
  .details > [role="tabpanel"] { flex: none }
  .details .rows { flex: none; min-height: 0; max-height: 70dvh }
  .details .chart { flex: 0 0 200px }
}
