@import "stet/look";

@palette { color: #d63a30; gray: warm }

:root {
  --radius: 14px;
  --font-sans: ui-rounded, "Nunito", "Trebuchet MS", system-ui, sans-serif;
  --ink: #33304a;
  --paper: #fffaf0;
}

.app {
  display: grid;
  grid-template: auto minmax(12rem, 1fr) auto / minmax(0, 1fr);
  height: 100dvh;
  background: var(--paper);
  color: var(--ink);
}

.app > main {
  position: relative;
  background: linear-gradient(#cfe9fb, #eef8fd 55%, var(--paper) 90%);
}

#stage {
  position: absolute;
  inset: 0;
  width: 100%;
  height: 100%;
  touch-action: none;
  user-select: none;
}

.crayon {
  fill: none;
  stroke-width: 9;
  stroke-linecap: round;
  stroke-linejoin: round;
}
