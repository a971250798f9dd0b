@import "stet/look";

@palette { color: #ffb765; gray: cool }

:root {
  --radius: 10px;
  --font-heading: "Iowan Old Style", "Palatino Linotype", Palatino, Georgia, serif;
  --night: #13152e;
  --hairline: #ffffff1c;
}

body { background: var(--night) }

.page { --background: var(--night); height: 100dvh }

/* The sky, with a bar of controls under it. */

.theater { display: grid; grid-template: minmax(0, 1fr) auto / minmax(0, 1fr); height: 100% }
.stage { position: relative }
.stage canvas { position: absolute; inset: 0; width: 100%; height: 100% }

.bar { display: flex; align-items: center; gap: 1rem; min-height: 4.5rem; padding: 0.5rem 1.25rem }
.bar p { margin: 0 }
.bar .round { width: 2.75rem; height: 2.75rem; border-radius: 50%; flex: none }
.tools { display: flex; align-items: center; gap: 0.25rem }
.speed { width: 2.75rem; padding-inline: 0 }

.progress { flex: 1; min-width: 0; display: grid; grid-template-columns: 1fr auto; gap: 0.15rem 0.5rem }
.progress p { font-size: 0.875rem; font-variant-numeric: tabular-nums; white-space: nowrap }
.progress input { grid-column: 1 / -1; width: 100%; margin: 0 }
