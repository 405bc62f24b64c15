@import "stet/look";

@palette { color: #b4479f }

:root {
  --font-size: 14px;
  --font-heading: "Iowan Old Style", Palatino, Georgia, serif;
  --brine: #7fd8e0;
  --syrup: #f0c062;
  --water: #8fb4ff;
  --sap: #dc7fd0;
}

body { margin: 0; background: #17111d; }
main { display: grid; grid-template: 100dvh / minmax(0, 1fr) 320px; }

.stage { position: relative; min-height: 0; }
.stage .alert { position: absolute; inset: 40% 20% auto; }
canvas { display: block; width: 100%; height: 100%; touch-action: none; cursor: crosshair; outline-offset: -3px; }
canvas.looking { cursor: grab; }

aside { display: flex; flex-direction: column; gap: 14px; padding: 18px; overflow-y: auto; background: #201828; }
aside h1 { margin: 0; font-size: 24px; font-weight: 500; color: #f3d9ee; }
aside p { margin: 0; }
aside section { display: grid; gap: 8px; }
aside footer { display: grid; grid-template-columns: 1fr 1fr; gap: 6px; margin-top: auto; }

.tools { display: grid; grid-template-columns: repeat(3, 1fr); gap: 6px; }
.tool { --tint: #d9d2e2; flex-direction: column; gap: 2px; height: auto; padding: 8px 0 5px; }
.tool.brine { --tint: var(--brine); }
.tool.syrup { --tint: var(--syrup); }
.tool.water { --tint: var(--water); }
.tool.flame { --tint: #ff9560; }
.tool svg { width: 20px; height: 20px; color: var(--tint); }
.tool[aria-pressed="true"] { background: var(--tint); border-color: var(--tint); color: #17111d; }
.tool[aria-pressed="true"] svg { color: inherit; }
.hint { min-height: 2lh; font-size: 13px; }
.strength { display: flex; align-items: center; gap: 10px; white-space: nowrap; font-variant-numeric: tabular-nums; }
.strength input { flex: 1; min-width: 0; }

@media (max-aspect-ratio: 1) {
  main { height: 100dvh; grid-template: min(92vw, 60dvh) minmax(0, 1fr) / minmax(0, 1fr); }
  .tools { grid-template-columns: repeat(6, 1fr); }
}
