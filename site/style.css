@import "stet/look";

@palette { color: #ff2e9a }

/* The page is only as wide as lets the whole wall show at once. */
.app {
  max-width: max(68rem, (100dvh - 9.5rem) * 16 / 9 + 22.5rem);
  margin-inline: auto;
  padding: 0 1.25rem 3rem;
}

.app > header {
  display: flex;
  flex-wrap: wrap;
  align-items: center;
  gap: 0.5rem 1.25rem;
  padding-block: 0.9rem 0.5rem;

  h1, p { margin: 0 }
  .tagline { flex: 1 }
  .actions { display: flex; gap: 0.35rem; margin-inline-start: auto }
}

h1 {
  font-size: 1.45rem;
  white-space: nowrap;

  em {
    color: #ffe3f2;
    text-shadow: 0 0 0.15em #ff2e9a, 0 0 0.5em #ff2e9a, 0 0 1em #ff2e9a;
  }
}

main {
  display: grid;
  grid-template-columns: minmax(0, 1fr) 18.5rem;
  align-items: start;
  grid-template-rows: auto 1fr;
  gap: 1.1rem 1.5rem;
}

aside, aside section { display: grid; grid-template-columns: minmax(0, 1fr); gap: 1.1rem }
aside { grid-row: span 2; padding-top: 0.5rem }
aside section + section { padding-top: 1.1rem; border-top: 1px solid var(--border) }
aside .segmented { flex: 1; display: flex }
aside .segmented button { flex: 1; padding-inline: 0 }
aside .muted { font-weight: 400 }

.stats { display: grid; grid-template-columns: 1fr 1fr; gap: 0.7rem 1rem; margin: 0 }
.stats > div { padding: 0; border: 0 }
.stats dd { font-size: 1.35rem }

.bulb {
  display: inline-block;
  width: 1.4em;
  height: 0.35em;
  margin-inline-end: 0.6em;
  border-radius: 1em;
  background: currentColor;
  box-shadow: 0 0 8px currentColor;
  vertical-align: middle;
}

fieldset {
  display: flex;
  flex-direction: row;
  gap: 0.3rem;
  min-width: 0;
  padding: 0;
  border: 0;
}

legend { margin-bottom: 0.45rem; padding: 0; font-size: 0.875rem; font-weight: 500 }

.view-bar {
  display: flex;
  flex-wrap: wrap;
  align-items: center;
  gap: 0.5rem 1.5rem;
  margin-bottom: 0.6rem;

  [role="tablist"] { gap: 0.25rem; margin-inline-end: auto }
  [role="tab"] { padding-inline: 0.5rem }
  label { display: flex; align-items: center; gap: 0.6rem; white-space: nowrap }
  input[type="range"] { width: 8rem }
}

.viewer [role="tabpanel"] { margin: 0; padding: 0 }

.caption { margin-top: 0.6rem; font-size: 0.875rem }
.viewer .alert { margin-top: 0.6rem }

/* Each picture is a layer of its own, so the pen's moves don't repaint the light. */
.stage {
  position: relative;
  overflow: hidden;
  border-radius: 6px;
  box-shadow: 0 0 0 1px var(--border);
  user-select: none;

  svg { display: block; width: 100%; will-change: transform }
}

.sheet {
  position: absolute;
  inset: 0;
  fill: none;
  stroke-linecap: round;
  stroke-linejoin: round;
  cursor: crosshair;
  touch-action: none;
}

.sheet.with-mover { cursor: move }
.sheet.with-eraser { cursor: cell }
.frame { stroke: white; stroke-width: 2.5; stroke-dasharray: 8 9; filter: drop-shadow(0 0 1.5px black) }
.erased { stroke: #16141a; stroke-width: 26; opacity: 0.8 }

/* The options keep their height, so that picking a shape doesn't shift the controls below. */
.tool-options {
  display: flex;
  align-items: center;
  gap: 0.4rem;
  min-height: 2.6rem;
  margin-top: 0.4rem;

  button { flex: 1 }
  [aria-pressed="true"] { background: #ffe3f2; color: #16141a; box-shadow: 0 0 8px #ff2e9a }
}

.invitation {
  position: absolute;
  inset: 50% auto auto 50%;
  translate: -50% -50%;
  padding: 0.4em 1em;
  border-radius: 2em;
  background: rgb(0 0 0 / 0.55);
  color: #f1e6ec;
  font-size: clamp(1rem, 2vw, 1.5rem);
  font-style: italic;
  white-space: nowrap;
}

.words {
  display: grid;
  grid-template-columns: minmax(0, 1fr) auto;
  gap: 0.4rem;

  button { align-self: end }
  small { grid-column: 1 / -1 }
}

.stamps button { flex: 1; height: 2.75rem; padding: 0 }

.stamps svg {
  width: 1.75rem;
  height: 1.75rem;
  fill: none;
  stroke-width: 7;
  stroke-linecap: round;
  stroke-linejoin: round;
}

/* A swatch is a ring of lit tube, which fills in once it's chosen. */
.swatch {
  flex: 1;
  max-width: 2.75rem;
  min-height: 0;
  aspect-ratio: 1;
  padding: 0;
  border: 3px solid currentColor;
  border-radius: 50%;
  box-shadow: 0 0 6px -1px currentColor, inset 0 0 6px -1px currentColor;
  scale: 0.85;
  transition: scale 120ms;

  &:hover { scale: 1 }

  &[aria-pressed="true"] {
    border-color: white;
    background: currentColor;
    box-shadow: 0 0 14px currentColor;
    scale: 1;
  }
}

@media (max-width: 60rem) {
  .tagline { display: none }
  main { grid-template: none / minmax(0, 1fr) }
  aside { grid-row: auto }
}

@media (max-width: 36rem) {
  .app { padding-inline: 0.75rem }
  .app > header .actions { flex: 1 0 100%; flex-wrap: wrap; justify-content: space-between }
  .bring-back { order: 1; flex: 1 0 100% }
  .stage { margin-inline: -0.75rem; border-radius: 0 }
  .view-bar [role="tablist"] { flex: 1 0 100% }
}

/* A tube dips only twice as it strikes, since faster flashing can do harm.
   Animating plain opacity under a blur leaves dark squares in Chromium. */
@keyframes flicker {
  0% { stroke-opacity: 0 }
  8% { stroke-opacity: 0.8 }
  16% { stroke-opacity: 0.1 }
  42% { stroke-opacity: 1 }
  54% { stroke-opacity: 0.3 }
  66%, 100% { stroke-opacity: 1 }
}

@media (prefers-reduced-motion: no-preference) {
  .flicker { animation: flicker 900ms step-end backwards }
}
