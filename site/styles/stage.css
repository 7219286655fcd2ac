.stage {
  position: relative;
  overflow: hidden;
  -webkit-user-select: none;
  user-select: none;
}

.stage > * {
  position: absolute;
  inset: 0;
  width: 100%;
  height: 100%;
  outline: none;
  will-change: transform;
}

/* Neon */

.tube {
  fill: none;
  stroke: hsl(var(--hue) 100% 62%);
  stroke-linecap: round;
  stroke-linejoin: round;
}

.tube.haze { stroke-width: 12; stroke-opacity: 0.13 }
.tube.glow { stroke-width: 4.4; stroke-opacity: 0.55 }
.tube.core { stroke-width: 1.8; stroke: hsl(var(--hue) 100% 93%) }

.sign { transition: transform 1.1s 0.25s ease-in-out }
.sign .haze { stroke-width: 30; stroke-opacity: 0.75; filter: url(#mist) }
.sign .glow { stroke-width: 11; stroke-opacity: 0.9; transition: stroke-opacity 1s 0.5s }
.sign .core { stroke-width: 4.5; transition: stroke-opacity 1s 0.5s }
.sign .distant .haze { stroke-opacity: 0.6; filter: url(#fog) }
.sign .distant :is(.glow, .core) { stroke-opacity: 0 }
.sign .eaten :is(.haze, .glow) { display: none }
.sign .eaten .core { stroke: #3a3352; stroke-dasharray: 1 11 }

/* The amoeba */

.amoeba { --skin: var(--alive) }
.amoeba.taut { --skin: var(--alarm) }
.aura { fill: none; stroke: var(--skin); stroke-width: 26; stroke-opacity: 0.08 }

.membrane {
  fill: color-mix(in srgb, var(--skin) 13%, #07131cc8);
  stroke: var(--skin);
  stroke-opacity: 0.85;
  transition: stroke-width 0.6s, stroke 0.6s, fill 0.6s;
}

.eyes { animation: staggered 1.3s ease-out }
.eyes .white { fill: #eafff7; stroke: #0b2a26; stroke-width: 1.5 }
.eyes .pupil { fill: #171029 }

@keyframes staggered { 25% { scale: 1.8 } }

.thread, .bond { fill: none; stroke-linecap: round; stroke-linejoin: round }
.thread { stroke: #f3c9ff }
.thread.wide { stroke: #c65cff; stroke-opacity: 0.3 }
.bond { stroke: var(--gold); stroke-dasharray: 0 9 }
.bond.wide { stroke-opacity: 0.26; stroke-dasharray: none }

.word rect { fill: hsl(var(--hue) 62% 13%); stroke: hsl(var(--hue) 80% 52%); stroke-width: 1.2 }
.word.newest rect { fill: hsl(var(--hue) 75% 24%) }
.word.believed rect { stroke: var(--gold); stroke-width: 2.2 }
.word.sought rect { fill: #5c4408; stroke: var(--gold); stroke-width: 4; stroke-dasharray: 7 5 }
.word[role=button] { cursor: grab; outline: none }
.word[role=button]:hover rect { fill: hsl(var(--hue) 75% 28%) }
.word:is([aria-pressed=true], :focus-visible) rect { fill: hsl(var(--hue) 75% 32%); stroke: white; stroke-width: 4 }

.glass { fill: transparent }
#coil { touch-action: pinch-zoom }

/* Places to put a word */

.spot { --tone: #d9d4f2; cursor: pointer; outline: none }
.spot.jams { --tone: var(--jam) }
.spot.beckons { --tone: #ff8cc3 }
.spot.gains { --tone: var(--gold) }
.spot.bursts { --tone: var(--alarm) }

.spot rect {
  fill: color-mix(in srgb, var(--tone) 10%, #090816b0);
  stroke: var(--tone);
  stroke-width: 1.4;
  stroke-dasharray: 5 6;
}

.spot text { fill: var(--tone); font-size: 17px; font-weight: 600; text-anchor: middle }
.spot .promise { font-size: 10px; font-weight: 700; letter-spacing: -0.3px }
.spot .broken { text-decoration: line-through }
.spot .cost { font-size: 14px }
.spot .jam { translate: 0 -8px }
.spot.jams .marking { translate: 0 7px }

.spot.beckons rect { stroke-width: 3; stroke-dasharray: none; animation: beckon 0.9s infinite alternate }

@keyframes beckon { to { stroke-width: 8; stroke-opacity: 0.5 } }

.spot:is(:hover, :focus-visible) rect {
  fill: color-mix(in srgb, var(--tone) 26%, var(--night));
  stroke-width: 3;
  stroke-dasharray: none;
}
