@import "stet/look";

@palette { color: #d63a30; gray: warm }

:root {
  --radius: 14px;
  --font-sans: ui-rounded, "Nunito", "Trebuchet MS", system-ui, sans-serif;
  --ink: #33304a;
  --paper: #fffaf0;
}

.app {
  display: grid;
  grid-template: auto minmax(12rem, 1fr) auto / minmax(0, 1fr);
  height: 100dvh;
  background: var(--paper);
  color: var(--ink);
}

.app > main {
  --level-width: 9.5rem;
  position: relative;
  overflow: clip;
  display: grid;
  grid-template: min(3rem, 7dvh) minmax(0, 1fr) / minmax(0, 1fr);
  background: linear-gradient(#cfe9fb, #eef8fd 55%, var(--paper) 90%);
}

#stage {
  width: 100%;
  height: 100%;
  overflow: visible;
  touch-action: none;
  user-select: none;
}

.crayon {
  fill: none;
  stroke-linecap: round;
  stroke-linejoin: round;
}

#hint {
  z-index: 1;
  place-self: center;
  margin: 0;
  padding-inline: 0.75rem;
  color: #27466b;
  font-size: clamp(0.9rem, 3.6vmin, 1.1rem);
  font-weight: 600;
  line-height: 1.25;
  text-align: center;
}

main:has(#level) #hint { margin-inline: calc(var(--level-width) + 0.4rem) }

@media (width < 44rem) {
  .app > main { --level-width: 4.6rem }
  main:has(#level) #hint { margin-right: 0; padding-inline: 0.3rem; font-size: min(0.9rem, 3.8vw) }
}

.outline {
  fill: none;
  stroke: #27466b40;
  stroke-width: 1.5;
  stroke-dasharray: 5 6;
  vector-effect: non-scaling-stroke;
}

.outline.current { stroke: #27466bb0 }

.glow-edge { stroke: #1583e9 }
.glow { stroke: white }

#loop {
  fill: #1583e91f;
  stroke: #1583e9;
  stroke-width: 2.5;
  stroke-dasharray: 7 6;
  stroke-linejoin: round;
  vector-effect: non-scaling-stroke;
}

.tool-draw, .tool-move { cursor: crosshair }
.tool-erase { cursor: cell }
.tool-move :is(.figure, .tints, .glow, .glow-edge) { cursor: move }
.tool-pull :is(.figure, .tints), .knob { cursor: grab }
#stage.pulling, #stage.pulling * { cursor: grabbing }

.knob { outline: none; color: var(--primary) }
.knob circle { fill: currentColor; stroke: white; stroke-width: 3; transition: r 0.15s }
.knob:hover circle { r: 23px }
.knob:focus-visible circle { r: 23px; stroke: var(--ink) }
.knob path { fill: none; stroke-linecap: round; stroke-linejoin: round }
.knob .string { stroke: currentColor; stroke-width: 2; stroke-dasharray: 1 5 }
.knob .symbol { stroke: white; stroke-width: 3 }
.knob.linking { color: #c2367a; cursor: pointer }
.knob.linking[aria-pressed="true"] { color: var(--ink) }
.knob.picking { color: #1583e9; opacity: 0; pointer-events: none }
.knob.picking:focus-visible { opacity: 1 }
.knob.picking[aria-pressed="true"] { color: var(--ink) }
.tool-link :is(.figure, .tints) { cursor: pointer }

.finding-stretches { --finding: #35d07f66 }
.finding-firm { --finding: #6a6f9a26 }
.finding-repeats { --finding: #7db4ff }
.finding-added { --finding: #ffe45c }
.xray rect { fill: var(--finding) }
#stage:has(.xray) .tints polygon { fill: transparent }

.legend {
  position: absolute;
  bottom: 0.6rem;
  justify-self: center;
  display: flex;
  gap: 0.7rem;
  margin: 0;
  padding: 0.25rem 0.8rem;
  border-radius: 1rem;
  background: white;
  font-size: min(0.85rem, 2.9vw);
  white-space: nowrap;
  pointer-events: none;
}

.legend li { display: flex; align-items: center; gap: 0.3em; margin: 0 }
.legend li::before { content: ""; width: 1em; height: 1em; border-radius: 3px; background: var(--finding) }
