@import "stet/look";
@import "./styles/stage.css";

@palette { color: #ff5fa8; gray: cool }

:root {
  --night: #090816;
  --ink: #ece6f7;
  --faint: #a9a1c4;
  --line: #2c2748;
  --gold: #ffd36b;
  --alive: #7cf5c4;
  --alarm: #ff7468;
  --font-serif: "Iowan Old Style", "Palatino Linotype", Palatino, Georgia, "Liberation Serif", serif;
  --font-heading: var(--font-serif);
}

body { background: var(--night) }

.epic {
  display: grid;
  height: 100dvh;
  color: var(--ink);
}
