@import "stet/look";
@palette { color: #ffbe3d; gray: cool }

:root {
  --font-heading: "Iowan Old Style", "Palatino Linotype", Palatino, Georgia, serif;
  --paper: #f1e7d0;
  --faded: #a9b8d0;
  --night: #0a1226;
  --halo: 0 0 3px var(--night), 0 1px 8px var(--night);
}

html, body { margin: 0; height: 100%; overflow: hidden; background: var(--night); }
main { position: fixed; inset: 0; color: var(--paper); user-select: none; }
canvas { position: absolute; inset: 0; width: 100%; height: 100%; touch-action: none; }

.masthead { position: absolute; top: 1rem; left: 1.25rem; width: 15rem; pointer-events: none; text-shadow: var(--halo); }
.masthead h1 { margin: 0; font: italic 400 1.55rem/1.15 var(--font-heading); color: var(--paper); white-space: nowrap; }
.masthead p { margin: 0.35rem 0 0; font-size: 0.8rem; line-height: 1.4; color: var(--faded); }

.no-gpu { position: absolute; inset: 45% 1rem auto; text-align: center; font-size: 1.2rem; }
