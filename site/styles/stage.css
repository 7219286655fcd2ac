.stage {
  position: relative;
  overflow: hidden;
  -webkit-user-select: none;
  user-select: none;
}

.stage > * {
  position: absolute;
  inset: 0;
  width: 100%;
  height: 100%;
  outline: none;
}

/* Neon */

.tube {
  fill: none;
  stroke: hsl(var(--hue) 100% 62%);
  stroke-linecap: round;
  stroke-linejoin: round;
}

.tube.haze { stroke-width: 12; stroke-opacity: 0.13 }
.tube.glow { stroke-width: 4.4; stroke-opacity: 0.55 }
.tube.core { stroke-width: 1.8; stroke: hsl(var(--hue) 100% 93%) }

.sign { transition: transform 1.1s 0.25s ease-in-out }
.sign .haze { stroke-width: 30; stroke-opacity: 0.75; filter: url(#mist) }
.sign .glow { stroke-width: 11; stroke-opacity: 0.9; transition: stroke-opacity 1s 0.5s }
.sign .core { stroke-width: 4.5; transition: stroke-opacity 1s 0.5s }
.sign .distant :is(.glow, .core) { stroke-opacity: 0 }
.sign .eaten :is(.haze, .glow) { display: none }
.sign .eaten .core { stroke: #3a3352; stroke-dasharray: 1 11 }

/* Places to put a word */

.spot { --tone: #d9d4f2; cursor: pointer; outline: none }
.spot.gains { --tone: var(--gold) }
.spot.bursts { --tone: var(--alarm) }

.spot rect {
  fill: color-mix(in srgb, var(--tone) 10%, #090816b0);
  stroke: var(--tone);
  stroke-width: 1.4;
  stroke-dasharray: 5 6;
}

.spot text { fill: var(--tone); font-size: 17px; font-weight: 600; text-anchor: middle }
.spot .promise { font-size: 10px; font-weight: 700; letter-spacing: -0.3px }
.spot .cost { font-size: 14px }

.spot:is(:hover, :focus-visible) rect {
  fill: color-mix(in srgb, var(--tone) 26%, var(--night));
  stroke-width: 3;
  stroke-dasharray: none;
}
