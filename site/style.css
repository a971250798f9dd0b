@import "stet/look";

@palette { color: #ffb765; gray: cool }

:root {
  --radius: 10px;
  --font-heading: "Iowan Old Style", "Palatino Linotype", Palatino, Georgia, serif;
  --night: #13152e;
  --hairline: #ffffff1c;
}

html, body { background: var(--night) }

.page { --background: var(--night); --muted-foreground: #a9acce; height: 100dvh }
.page textarea, .page input:not([type=range], [type=checkbox]) { background: #ffffff0d; border-color: #7b7fa8 }
.page button:not(.primary, .ghost, .plain, .sortable-handle, .segmented *, [role=tab]) { background: #ffffff1a; color: white }
.page button:not(.primary, .ghost, .plain, .sortable-handle, .segmented *, [role=tab]):hover { background: #ffffff2b }

/* The sky, with a bar of controls under it. */

.theater { display: grid; grid-template: minmax(0, 1fr) auto / minmax(0, 1fr); height: 100% }
.stage { position: relative }
.stage canvas { position: absolute; inset: 0; width: 100%; height: 100% }

.bar { display: flex; align-items: center; gap: 1rem; min-height: 4.5rem; padding: 0.5rem 1.25rem }
.bar p { margin: 0 }
.bar .round { width: 2.75rem; height: 2.75rem; border-radius: 50%; flex: none }
.tools { display: flex; align-items: center; gap: 0.25rem }
.tools button:enabled { color: white }
.tools button[aria-pressed=true] { color: var(--primary); background: #ffffff1a }
.speed { width: 2.75rem; padding-inline: 0 }

.progress {
  flex: 1; min-width: 0; display: grid; grid-template-columns: 1fr auto; gap: 0.15rem 0.5rem;
  align-items: end; container-type: inline-size;
}
.progress p { font-size: 0.875rem; font-variant-numeric: tabular-nums; white-space: nowrap }
.progress input { grid-area: 2 / 1 / 3 / 3; position: relative; width: 100%; margin: 0 }

/* The caption keeps one height as its words change, or the sky above it would jump. */
@container (width < 23rem) {
  .bar .caption:has(span) { margin-top: -0.4rem; line-height: 1.1 }
  .caption span { display: block }
}

/* The slider's thumb stops half its width from each end. */
.marks { grid-area: 2 / 1 / 3 / 3; align-self: center; position: relative; margin-inline: 0.5rem }
.marks span { position: absolute; width: 2px; height: 0.75rem; translate: -50% -50%; background: white }

.stage canvas.writing { cursor: crosshair; touch-action: none }
.tank { width: 5.5rem; flex: none; gap: 0.2rem; font-size: 0.75rem; color: var(--muted-foreground) }
.tank meter { width: 100% }
.hint { flex: 1; font-size: 0.875rem; color: var(--muted-foreground) }

/* The author's screen has the composer beside the sky. */

.workshop { display: grid; grid-template: minmax(0, 1fr) / 20.5rem minmax(0, 1fr); height: 100% }
.workshop main { position: relative }
.workshop [role=tabpanel] { margin: 0; padding: 0 }

.workshop [role=tablist] {
  position: absolute; z-index: 1; top: 0.75rem; left: 50%; translate: -50%;
  gap: 0; padding: 3px; border: 0; border-radius: 2rem; box-shadow: none; background: #1b2460;
}
.workshop [role=tab] {
  height: auto; min-height: 0; margin: 0; padding: 0.35rem 1.15rem;
  border: 0; border-radius: 2rem; box-shadow: none; color: white;
}
.workshop [role=tab][aria-selected=true] { background: white; color: var(--night) }

.composer {
  display: flex; flex-direction: column; gap: 0.75rem; padding: 1.5rem 1.5rem 1rem;
  overflow-y: auto; scroll-padding-bottom: 4rem; border-right: 1px solid var(--hairline);
}
.composer h1 { margin: 0; font-size: 1.5rem; font-weight: 500; font-style: italic }
.composer p { margin: 0.4rem 0 0; font-size: 0.875rem }
.composer footer {
  display: grid; grid-auto-flow: column; gap: 0.5rem; margin: auto 0 -1rem;
  position: sticky; bottom: -1rem; padding-block: 0.25rem 1rem; background: var(--night);
}
.composer footer button { height: 2.5rem }

.storyboard { display: grid; grid-template-columns: 1fr auto auto; align-items: center; gap: 0.25rem }
.storyboard > span { font-weight: 500 }
.storyboard ul { grid-column: 1 / -1; display: grid; grid-template-columns: 1fr 1fr; gap: 0.35rem }
.storyboard .sortable-row { min-width: 0; gap: 0; padding: 0; background: #ffffff0d; border-color: var(--hairline) }
.storyboard .sortable-row:has(.scene[aria-pressed=true]) { background: #ffffff1f; border-color: var(--primary) }
.storyboard .sortable-row:has(.sortable-handle[aria-pressed=true]) { border: 1px dashed white }
.scene {
  flex: 1; min-width: 0; min-height: 2.1rem; align-self: stretch;
  display: flex; align-items: center; justify-content: start; gap: 0.35rem;
}
.scene span { padding-right: 0.35rem; overflow: hidden; white-space: nowrap; text-overflow: ellipsis }
.scene .swatch {
  flex: none; width: 1.2rem; height: 1.2rem; color: var(--night);
  font-size: 0.75rem; line-height: 1.2rem; text-align: center;
}

.message textarea { min-height: 4rem; max-height: 7rem; font-size: 1.125rem; resize: none }
.symbols { display: flex; align-items: center; margin-top: 0.25rem }
.symbols button:not(.draw) { font-size: 1.125rem; padding-inline: 0.6rem }
.room { margin-left: auto }

.choice { display: flex; align-items: center; gap: 0.65rem }
.choice > span { flex: 1; font-weight: 500 }
.swatch {
  width: 1.9rem; height: 1.9rem; border-radius: 50%;
  background: linear-gradient(var(--top) 15%, var(--bottom)); box-shadow: inset 0 0 0 1px #fff4;
}
.swatch[aria-pressed=true] { box-shadow: 0 0 0 2px var(--night), 0 0 0 4px var(--primary) }
.swatch:focus-visible { outline-offset: 5px }
.smoke-white { --top: #fff; --bottom: #d5dcf0 }
.smoke-rose { --top: #ffd6e4; --bottom: #f073a3 }
.smoke-gold { --top: #fff0b8; --bottom: #f0a541 }
.swatch.smoke-rainbow { background: linear-gradient(90deg, #f0617a, #f5b04d, #7fd79a, #58aef0, #a47cf0) }

.slider { display: grid; grid-template-columns: 1fr auto; gap: 0.3rem }
.slider span { font-size: 0.875rem }
.slider input { grid-column: 1 / -1; width: 100%; margin: 0 }

.segmented { background: #ffffff0d }
.segmented button { color: white }
.segmented button[aria-pressed=true] { background: white; color: var(--night) }

.figures {
  display: flex; justify-content: space-between; gap: 0.5rem;
  margin: 0; padding-top: 1rem; border-top: 1px solid var(--hairline);
}
.figures div { display: block }
.figures dt { font-size: 0.75rem; white-space: nowrap; color: var(--muted-foreground) }
.figures dd { margin: 0; font-size: 1.25rem; font-variant-numeric: tabular-nums }

.share { width: 30rem }
.share h2 { font-size: 1.4rem; font-weight: 500; font-style: italic }
.share [role=status] { min-height: 1.5em; margin-block: 0.5rem; color: var(--primary-text) }
.share footer { display: flex; flex-wrap: wrap; align-items: center; gap: 0.5rem; margin-top: 0 }
.share footer a { margin-right: auto }
.page dialog { background: #1d2042 }

/* The friend's screen is all sky. */

.invitation {
  position: absolute; inset: 0 0 20%; display: grid; place-content: center; justify-items: center;
  gap: 0.75rem; padding: 1.5rem; color: white; text-align: center; text-shadow: 0 1px 12px #0b0d2466;
}
.invitation h1 {
  margin: 0; font-size: clamp(1.9rem, 5vw, 3.25rem); font-weight: 400; font-style: italic;
  line-height: 1.15; text-wrap: balance; overflow-wrap: anywhere;
}
.invitation p { margin: 0 0 1rem; font-size: 1.125rem }
.invitation .primary { height: 3rem; padding-inline: 1.75rem; border-radius: 2rem; font-size: 1rem; text-shadow: none }

/* This is on the ground, since a message can fill any part of the sky. */
.signature {
  position: absolute; inset: auto 0 0; display: flex; flex-wrap: wrap; align-items: baseline;
  justify-content: center; gap: 0 1rem; padding: 0 1rem; color: white; text-shadow: 0 1px 6px #0b0d24;
}
.signature p {
  margin: 0; padding-inline: 0.25rem; font: italic clamp(1.1rem, 5vmin, 1.6rem) var(--font-heading);
  overflow: hidden; white-space: nowrap; text-overflow: ellipsis;
}
.signature a { color: white; text-decoration: underline }

.lost { height: 100%; background: linear-gradient(#24418f, #8672b4 85%, #e0a79b) }

@media (prefers-reduced-motion: no-preference) {
  .invitation, .signature { transition: opacity 1.2s; @starting-style { opacity: 0 } }
}

/* On a narrow screen, the sky goes above the composer. */

@media (width < 800px) {
  .page:has(.workshop) { height: auto }
  .workshop { display: flex; flex-direction: column-reverse }
  .workshop .stage { height: min(88vw, 70dvh) }
  .composer { padding: 1rem; border-right: 0; border-top: 1px solid var(--hairline) }
  .bar { gap: 0.6rem; padding-inline: 0.75rem }
}

@media (width < 560px) {
  .bar { flex-wrap: wrap; justify-content: space-between; row-gap: 0.25rem; min-height: 7.25rem }
  .hint, .progress { flex-basis: 100%; order: -1 }
}
