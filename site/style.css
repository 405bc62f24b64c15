@import "stet/look";

@palette { color: #b4479f }

:root {
  --font-size: 14px;
  --font-heading: "Iowan Old Style", Palatino, Georgia, serif;
  --brine: #7fd8e0;
  --syrup: #f0c062;
  --water: #8fb4ff;
  --sap: #dc7fd0;
}

body { margin: 0; background: #17111d; }
main { display: grid; grid-template: 100dvh / minmax(0, 1fr) 320px; }

.stage { position: relative; min-height: 0; }
.stage .alert { position: absolute; inset: 40% 20% auto; }
.caption {
  position: absolute; inset: 10px 10px auto; width: fit-content; margin: auto; padding: 7px 20px;
  border-radius: 12px; background: #17111de6; text-align: center; pointer-events: none;
}
.caption span { display: block; font: clamp(13px, 1.4vw, 19px) / 1.3 var(--font-heading); }
canvas { display: block; width: 100%; height: 100%; touch-action: none; cursor: crosshair; outline-offset: -3px; }
canvas.looking { cursor: grab; }

aside { --edge: 18px; display: flex; flex-direction: column; gap: 14px; padding: var(--edge) 18px; overflow-y: auto; background: #201828; }
aside h1 { margin: 0; font-size: 24px; font-weight: 500; color: #f3d9ee; }
aside p { margin: 0; }
aside section { display: grid; gap: 8px; }
aside footer { display: flex; gap: 6px; margin-top: auto; }
aside footer button { flex: auto; padding-inline: 0; }

main button { background: #31253d; }
main button:hover { background: #403050; }

/* Stet's own notices are light, and move into an open dialog. */
#notices button { background: none; }

.tools { display: grid; grid-template-columns: repeat(3, 1fr); gap: 6px; }
.tool { --tint: #d9d2e2; flex-direction: column; gap: 2px; height: auto; padding: 8px 0 5px; }
.tool.brine { --tint: var(--brine); }
.tool.syrup { --tint: var(--syrup); }
.tool.water { --tint: var(--water); }
.tool.flame { --tint: #ff9560; }
.tool svg { width: 20px; height: 20px; color: var(--tint); }
.tool[aria-pressed="true"] { background: var(--tint); border-color: var(--tint); color: #17111d; }
.tool[aria-pressed="true"] svg { color: inherit; }
.hint { min-height: 2lh; font-size: 13px; }
.strength { display: flex; align-items: center; gap: 10px; white-space: nowrap; font-variant-numeric: tabular-nums; }
.strength input { flex: 1; min-width: 0; }

/* The panel may be scrolled, and Stop and what the soak says have to stay in sight. */
aside .soak { gap: 0; margin: -8px -18px; padding: 8px 18px; background: #201828; font-size: 13px; font-variant-numeric: tabular-nums; }
.soak.has-news { position: sticky; inset-block: calc(-1 * var(--edge)); z-index: 1; }
aside:has(.has-news) { scroll-padding-block: min(92px, 40%); }
.soak .row > button { flex: 1; }
.soak [role="status"]:not(:empty) { margin-top: 6px; }

.turgid, .sap { color: var(--sap); }
.limp { color: #cfc2dd; }
.plasmolyzed { color: #a587ff; }
.broken { color: #ff8272; }
.bath { color: var(--brine); }
.wall { color: #e9dcc3; }

.cell, .census { padding-top: 14px; border-top: 1px solid #382b45; font-variant-numeric: tabular-nums; }
.cell header { display: flex; align-items: baseline; justify-content: space-between; }
.cell h2 { margin: 0; font-size: 18px; font-weight: 500; color: #ffce27; }
.condition::before { content: ""; display: inline-block; width: 8px; height: 8px; margin-right: 6px; border-radius: 50%; background: currentColor; }
.verdict { min-height: 2lh; }

.chart svg { display: block; width: 100%; height: clamp(56px, 11dvh, 130px); border-radius: 6px; background: #17111d; }
.chart svg * { vector-effect: non-scaling-stroke; }
.chart polygon { fill: var(--sap); opacity: 0.2; }
.chart polyline { fill: none; stroke: var(--sap); stroke-width: 2; }
.chart line { stroke: #7d6e8c; stroke-dasharray: 3 4; }
.chart p { margin-top: 3px; text-align: right; font-size: 13px; }

.balance { display: grid; gap: 3px; font-size: 12px; }
.balance p { display: flex; gap: 8px; white-space: nowrap; }
.balance small { margin-left: auto; font-size: inherit; }
.bar { display: flex; height: 9px; overflow: hidden; border-radius: 3px; background: #17111d; }
.bar i { background: currentColor; transition: width 0.2s linear, flex-grow 0.2s linear; }
.census ul { display: grid; grid-template-columns: 1fr 1fr; margin: 0; padding: 0; list-style: none; font-size: 13px; }
.census li { margin: 0; }

.ledger, .report { --card: #201828; --background: #201828; --popover: #201828; width: min(860px, 94vw); max-width: none; background: #201828; }

.save-warning {
  position: fixed; inset: auto 16px 16px; display: flex; align-items: center; gap: 14px; width: fit-content; margin: 0 auto;
  padding: 10px 10px 10px 16px; border: 0; border-radius: 10px; background: #f3eef5; color: #17111d;
}
.save-warning p { margin: 0; }
.save-warning button { flex: none; color: #f3eef5; }

.report h2 { flex: 1 1 16em; margin: 0; }
.file-news { margin: 0; overflow-wrap: anywhere; }
.file-news:not(:empty) { margin-bottom: 12px; }
.report .syrup { --tint: var(--syrup); }
.report .brine { --tint: var(--brine); }
.findings { display: grid; grid-template-columns: repeat(auto-fit, minmax(min(260px, 100%), 1fr)); gap: 12px 28px; align-items: center; }
.answer h3 { margin: 0 0 2px; font-size: 15px; color: var(--tint); }
.answer p { margin: 0; }
.answer strong { font-size: 17px; }

.graph { margin: 0; }
.graph > svg { display: block; width: 100%; height: auto; }
.graph text { fill: #cfc2dd; font-size: 12px; text-anchor: middle; }
.graph text.percent { text-anchor: end; }
.graph text.half { fill: #fff; font-weight: 700; }
.graph .rule { stroke: #382b45; }
.graph .rule.half { stroke: #cfc2dd; }
.graph figcaption { display: flex; justify-content: center; gap: 20px; }
.graph figcaption svg { display: inline; width: 48px; height: 12px; margin-right: 6px; }
.series { fill: none; stroke: var(--tint); stroke-width: 1.5; }
.series circle { fill: var(--tint); }
.series.brine polyline { stroke-dasharray: 5 4; }

@media (max-aspect-ratio: 1) {
  main { height: 100dvh; grid-template: min(92vw, 60dvh) minmax(0, 1fr) / minmax(0, 1fr); }
  .tools { grid-template-columns: repeat(6, 1fr); }
  .caption { inset: 0 0 auto; padding: 2px 8px; }
}

/* A short window gets a tighter panel, so that the counts and the last buttons are in sight. */
@media (orientation: landscape) and (max-height: 780px) {
  aside { --edge: 10px; gap: 8px; }
  aside h1 { font-size: 18px; line-height: 1.2; }
  aside section { gap: 4px; }
  aside .soak { margin-block: -4px; padding-block: 4px; }
  .tools { grid-template-columns: repeat(6, 1fr); gap: 3px; }
  .tool { padding: 5px 0 2px; font-size: 12px; }
  .cell, .census { padding-top: 6px; }
  .cell h2 { font-size: 16px; }
  .verdict { font-size: 13px; }
  .chart svg { height: clamp(46px, 100dvh - 514px, 11dvh); }
  .census ul { display: flex; flex-wrap: wrap; justify-content: space-between; font-size: 12px; }
  .census .condition::before { margin-right: 3px; }
}

/* If a wider font takes more lines, it's the cell's reading that gives way, and scrolls. */
@media (orientation: landscape) and (min-height: 540px) and (max-height: 780px) {
  .cell { min-height: 100px; overflow-y: auto; }
}
