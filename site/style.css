@import "stet/look";
@palette { color: #5aa9d6; gray: cool }

:root {
  --font-heading: "Iowan Old Style", Palatino, "Palatino Linotype", Georgia, serif;
  --glass: rgb(8 22 38 / 0.8);
  --ink: #eaf4fa;
  --faint-ink: #a3bdce;
  --supplies: #f26b3a;
}

html, body { margin: 0; height: 100%; overflow: hidden; color: var(--ink); background: #0c2638; }
main { position: fixed; inset: 0; user-select: none; }
canvas { position: absolute; inset: 0; width: 100%; height: 100%; touch-action: none; }
canvas.can-grab { cursor: crosshair; }
.controls { touch-action: none; }

/* scene/palette.stet has the same colors, for the ships themselves. */
.breaker-0 { --tint: #e5392d; }
.breaker-1 { --tint: #f08114; }
.breaker-2 { --tint: #c23fb4; }
.hull-light { --tint: #f7dc6a; }
.hull-medium { --tint: #5fd3a0; }
.hull-strong { --tint: #8aa8ff; }

.labels { position: absolute; inset: 0; overflow: clip; pointer-events: none; font-size: clamp(8px, max(1.5vmin, min(var(--cell) * 0.8, 11px)), 17px); }
.pin { position: absolute; translate: -50% -50%; }
.board { display: flex; }
/* These grow to the left, since they're at the chart's edge. */
.board.east { translate: -100% -50%; }
.board.east .in-port { left: auto; right: 0; translate: 0 2px; }
.board.east :is(.in-port, .in-port p) { justify-content: flex-end; }
/* From far off, the names would run into each other with their hours beside them. */
.distant .board { flex-direction: column; align-items: center; }
.board button {
  display: flex; align-items: center; gap: 0.25em; min-height: 0; height: auto; padding: 0.1em 0.55em; border: 0; border-radius: 0.3em;
  color: var(--ink); background: var(--glass); font: 600 1.05em/1.3 var(--font-heading);
  white-space: nowrap; pointer-events: auto; transition: background 0.4s, color 0.4s;
}
.board button.awaited { color: #241505; background: #ffe2a8; box-shadow: 0 0 0 1px #6b4a1c; }
.board .name:has(+ .hours) { border-radius: 0.3em 0 0 0.3em; }
.board .hours {
  padding: 0.1em 0.45em; border-radius: 0 0.3em 0.3em 0; color: #d5e6f0; background: rgb(30 58 82 / 0.92);
  font: 500 0.95em/1.3 var(--font-sans); font-variant-numeric: tabular-nums;
}
.board svg { width: 1.1em; height: 1.1em; }
/* Each has a sign and an edge of its own, which show on snow by day and by night. */
.board .hours.in_danger { color: white; background: #b3261e; box-shadow: 0 0 0 1.5px white; font-weight: 700; }
.board .hours.dark { color: white; background: black; box-shadow: 0 0 0 1.5px white, 0 0 0 3px black; font-weight: 700; }
@media (hover: hover) {
  .board button:hover:enabled { outline: 2px solid white; }
}
/* In a small window, the chart's edge may keep a name that Tab has reached level with a panel. */
.board:has(:focus-visible), .board.hailed { z-index: 1; }
.board .first { display: flex; align-items: center; padding: 0 0.25em; margin-left: -0.35em; border-radius: 0.2em; color: #08141f; background: white; font: 700 0.85em/1.3 var(--font-sans); }
/* This bridges the gap to the name, so that the pointer can get here without ending the hail. */
.in-port p { flex: 0 0 100%; min-width: 0; display: flex; justify-content: center; margin: -3px 0 0; padding-top: 4px; pointer-events: auto; }
.board.south .in-port p { position: absolute; bottom: calc(100% + 1.5em); margin: 0; padding: 0 0 6px; }
.distant .board.south .in-port p { bottom: calc(100% + 2.9em); }
.board .mark { flex: none; padding: 0.3em 0.6em; background: #0d2134; box-shadow: 0 0 0 1px var(--faint-ink); font: 500 max(0.95em, 11px)/1.3 var(--font-sans); }
.board .mark:disabled { opacity: 1; color: var(--faint-ink); box-shadow: none; }
.board .mark:enabled::after { content: "M" / ""; padding: 0 0.3em; border-radius: 0.2em; background: #ffffff26; }
.in-port {
  position: absolute; top: 100%; left: 50%; translate: -50% 2px; width: 9em;
  display: flex; flex-wrap: wrap; justify-content: center; gap: 2px;
}
.flag {
  display: block; width: 1.35em; border-radius: 50%; color: var(--tint); background: var(--glass);
  font: 700 0.82em/1.35 var(--font-sans); text-align: center;
}
.flag.waiting { color: #08141f; background: var(--tint); box-shadow: 0 0 0 1px #08141f; }

.panel {
  position: absolute; left: 10px; width: 212px; padding: 10px 12px; border-radius: 10px;
  background: var(--glass); font-size: 12px; line-height: 1.35; font-variant-numeric: tabular-nums;
}
.panel :is(h1, h2, p, ul, dl, dd) { margin: 0; padding: 0; }
.panel :is(small, dt, h2) { color: var(--faint-ink); font: 11px/1.35 var(--font-sans); }

.log { top: 10px; display: grid; gap: 6px; pointer-events: none; }
.log h1 { font: italic 16px/1.2 var(--font-heading); white-space: nowrap; }
.winter { color: var(--faint-ink); }
.log .winter { margin-bottom: -5px; }
.clock, .crates { display: flex; justify-content: space-between; }
.crates div { display: flex; flex-direction: column-reverse; }
.crates dd { font-size: 16px; font-weight: 600; }
.meter { display: flex; height: 4px; border-radius: 2px; overflow: hidden; background: #ffffff26; }
.meter .delivered { background: var(--supplies); }
.meter .aboard { background: #ffffff80; }
.hulls li { display: flex; align-items: center; gap: 6px; margin: 0; white-space: nowrap; }
.hulls b { margin-left: auto; font-weight: 400; }
.swatch { flex: none; width: 12px; height: 6px; border-radius: 1px 6px 6px 1px; background: var(--tint); }

.bridge { bottom: 10px; display: grid; gap: 3px; padding: 6px; }
.bridge footer, .breaker { display: flex; gap: 3px; min-width: 0; }
.bridge button {
  min-width: 30px; min-height: 30px; height: auto; padding: 0; border: 0; border-radius: 6px;
  color: var(--faint-ink); background: none; box-shadow: none; font-size: 14px;
}
.bridge button:hover:enabled { background: #ffffff14; }
.bridge button[aria-pressed="true"]:enabled { color: white; background: #ffffff2b; }
.bridge button:disabled { opacity: 0.3; }
.bridge footer button { flex: 1; }
.bridge .choose {
  flex: 1; display: grid; gap: 0; justify-content: start; padding: 3px 7px; overflow: hidden;
  border-left: 4px solid var(--tint); color: var(--ink); font-size: 12px; line-height: 1.3;
  text-align: left; white-space: normal;
}

/* These lie over forest, snow or ice, so only the sign fades when one is disabled. */
.zoomable-buttons [aria-disabled="true"] { opacity: 1; color: #8b9299; background: #25282c; }

.advice {
  position: absolute; inset: auto 124px 10px 232px; width: fit-content; max-width: none; margin: 0 auto;
  padding: 5px 14px; border-radius: 15px; background: var(--glass); font-size: 14px;
  text-align: center; pointer-events: none;
}
.advice:empty { opacity: 0; }

dialog { color: var(--ink); background: #0d2134; font-size: 14px; }
dialog p { color: inherit; }
dialog:has(.shortcuts) { width: 58rem; max-width: calc(100% - 16px); }
dl.shortcuts { display: grid; grid-template-columns: repeat(auto-fit, minmax(17rem, 1fr)); gap: 0 24px; }
dialog::backdrop { background: rgb(4 12 24 / 0.25); backdrop-filter: none; }
dialog h3 { font: 600 14px/1.3 var(--font-sans); }
dialog :is(.dark-times, .bests) :is(tr, th, td) { --row-background: #0d2134; background: #0d2134; }
dialog :is(.dark-times, .bests) :is(th, td) { height: auto; padding: 3px 0; }
dialog .bests { max-width: 30rem; max-height: 12rem; font-size: 13px; }
dialog footer button { flex: 1; }
dialog h2 { font: italic 22px/1.2 var(--font-heading); outline: none; }

/* A finger needs more room than a pointer, and a near miss on the name would send a breaker. */
@media (pointer: coarse) {
  .board .hours { position: relative; }
  .board .hours::after { content: ""; position: absolute; inset: -12px -14px -12px 0; }
  .distant .board .hours::after { inset: 0 -12px -12px; }
  .in-port p { position: relative; padding-top: 10px; }
  .board.south .in-port p { padding-bottom: 10px; }
  .board .mark { min-height: 32px; font-size: 12px; }
  .board .mark:enabled::after { display: none; }
}

/* In a small window the panels shrink, and the clock's buttons move to a free corner. */
@media (max-width: 800px), (max-height: 560px) {
  .panel { left: 4px; width: 172px; font-size: 11px; line-height: 1.25; }
  .panel :is(small, dt, h2) { font-size: 10px; line-height: 1.25; }
  .log { top: 4px; gap: 2px; padding: 4px 7px; }
  .log :is(h1, .meter) { display: none; }
  .log .winter { margin: 0; }
  .crates dd { font-size: 12px; }
  .hulls li { gap: 4px; }
  .bridge { bottom: 4px; gap: 1px; padding: 2px; }
  .breaker { gap: 0; }
  .bridge .choose { padding: 1px 0 1px 5px; }
  .bridge footer { position: fixed; top: 4px; right: 4px; gap: 0; padding: 2px; border-radius: 10px; background: var(--glass); }
  .advice { inset: auto 120px 4px 180px; padding: 2px 10px; border-radius: 10px; font-size: 11px; line-height: 1.3; }
}

/* On an upright phone, they become strips along the top and the bottom. */
@media (max-width: 640px) and (orientation: portrait) {
  .panel { right: 4px; width: auto; }
  .log { grid-template: auto auto 1fr / 1fr auto; grid-auto-flow: column; gap: 0 14px; }
  .log .hulls { grid-row: span 2; }
  .bridge { bottom: 48px; grid-template-columns: repeat(3, minmax(0, 1fr)); }
  .breaker { display: grid; grid-template: 30px auto / 1fr auto auto; }
  .breaker > * { grid-row: 1; }
  .bridge .choose { grid-area: 1 / 1 / 3 / 4; grid-template-rows: 28px 1fr; align-items: center; }
  .breaker > :nth-child(2) { grid-column: 2; }
  .breaker > :nth-child(3) { grid-column: 3; }
  .bridge footer { inset: auto auto 6px 4px; }
  .bridge footer button { min-width: 40px; min-height: 34px; }
  .advice { inset: 76px 4px auto; font-size: 12px; }
}
