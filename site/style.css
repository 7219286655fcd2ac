@import "stet/look";
@import "./styles/stage.css";
@import "./styles/vitals.css";

@palette { color: #ff5fa8; gray: cool }

:root {
  --night: #090816;
  --ink: #ece6f7;
  --faint: #a9a1c4;
  --line: #2c2748;
  --gold: #ffd36b;
  --alive: #7cf5c4;
  --alarm: #ff7468;
  --font-serif: "Iowan Old Style", "Palatino Linotype", Palatino, Georgia, "Liberation Serif", serif;
  --font-heading: var(--font-serif);
}

body { background: var(--night) }

.epic {
  display: grid;
  grid-template-rows: minmax(0, 1fr) auto;
  height: 100dvh;
  background: var(--night);
  color: var(--ink);
}
