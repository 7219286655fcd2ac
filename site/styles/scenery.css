.fascia { fill: #0c0819 }
.woodwork { fill: #1f1738; stroke: #40326a; stroke-width: 1.5 }
.sheen { fill: #c9d2ff; opacity: 0.03 }
.gilding { fill: #c9a558; opacity: 0.3; font: 24px var(--font-serif); letter-spacing: 7px; text-anchor: middle }
.full-stop { fill: white; stroke: #6ff2ff88; stroke-width: 12; paint-order: stroke }

#spill stop { stop-color: hsl(var(--hue) 100% 60%) }

.lamp path { fill: #0b091b; stroke: #3b2f60; stroke-width: 1.5 }
.lamp .bulb { fill: #2d2650; transition: fill 2s }
.lamp .lamplight { opacity: 0; transition: opacity 3s }

/* The sheet of rain is oversized, so that it still covers the stage as it leans and falls. */
.stage > .rain {
  inset: -520px auto auto -25%;
  width: 150%;
  max-width: none;
  height: calc(100% + 640px);
  stroke: #bcd0ff30;
  rotate: 7deg;
  animation: fall 0.7s linear infinite;
}

@keyframes fall { to { transform: translateY(400px) } }

.flood { transition: transform 1.8s ease-in-out }
.wave { fill: #123c5c88; stroke: #6fc3e888; stroke-width: 2; animation: roll 5s linear infinite }
.wave.far { fill: #1b2a5c77; stroke: #8f86e055; translate: 60px -9px; animation: roll 8s linear infinite reverse }
.cup { animation: sway 1.7s ease-in-out infinite alternate }

/* The flood is black, so it's drawn against the glare of the night bus. */
.glare { fill: #aab4e8; opacity: 0.38; animation: appear 2.5s }
.breaking .wave { fill: #020207; stroke: #8d97b8; animation-duration: 1.6s }
.breaker { animation: heave 1.9s ease-in-out infinite alternate }
.swell { fill: #020207 }
.sinew { fill: none; stroke: #39415e; stroke-width: 3; stroke-linecap: round }
.foam { fill: none; stroke: #e8ecf7; stroke-width: 6; stroke-linecap: round }
.claws, .spray { fill: #e8ecf7 }
.spray { animation: appear 0.8s infinite alternate }

@keyframes heave { to { translate: 14px 7px } }
@keyframes roll { to { transform: translateX(-200px) } }
@keyframes sway { from { rotate: -7deg } to { rotate: 8deg } }

.rotifers, .moth { opacity: 0.7; transition: transform 1.4s ease-in-out, opacity 1.4s }
.rotifers { transform: translate(20px, 798px) scale(0.7) }
.rotifers.speaking, :is([data-ending=telling], [data-ending=regulars]) .rotifers { opacity: 1; transform: translate(10px, 798px) scale(1.6) }
.rotifer { fill: #8fe3ff30; stroke: #a5e8ff; stroke-width: 1.4; animation: sway 2.2s ease-in-out infinite alternate }
.rotifer .gut { fill: #ffb35c99; stroke: none }
.rotifer .eyespot { fill: #ff6b7d; stroke: none }
.rotifer .wheel { stroke-width: 6; stroke-dasharray: 1 2.2; animation: whirl 2s linear infinite }

@keyframes whirl { to { stroke-dashoffset: 32 } }

.moth { transform: translate(915px, 225px) rotate(-14deg) scale(0.55) }
.moth.speaking, [data-ending=telling] .moth { opacity: 1; transform: translate(860px, 215px) rotate(-18deg) scale(1.5) }
.moth.laden { transform: translate(800px, 735px) rotate(-14deg) scale(0.55) }
.moth .wings { animation: flutter 0.5s ease-in-out infinite alternate }
.moth .fore { fill: #c9bbd8 }
.moth .hind { fill: #8e7fa8 }
.moth .veins { fill: none; stroke: #6f5f8f }
.moth .feeler { fill: none; stroke: #e9dff0; stroke-width: 7; stroke-dasharray: 1 1.6 }

@keyframes flutter { to { scale: 0.72 1 } }

/* Friends and foes */

:is(.rotifers, .moth):not([data-standing=stranger]) { opacity: 1 }
.rotifers:not([data-standing=stranger]) .rotifer { stroke: var(--regard) }
.rotifers[data-standing=friend] .rotifer { fill: #ff8cc355 }
.rotifers[data-standing=foe] .rotifer { fill: #5c160acc; animation-duration: 0.5s }
.rotifer .manner { fill: none; stroke-width: 2.4; stroke-linecap: round }
.moth[data-standing=friend] .fore { fill: #ffd6e9 }
.moth[data-standing=friend] .hind { fill: #f28bbd }
.moth[data-standing=foe] :is(.fore, .hind) { fill: #5c1c12; stroke: var(--regard); stroke-width: 2.5 }
.moth .brow { stroke: var(--regard); stroke-width: 7; stroke-linecap: round }
.heart, .bolt { fill: var(--regard); stroke: var(--night); stroke-width: 1.5 }

/* Endings */

.props { animation: appear 2s }
.shopfront { transition: opacity 2s }
.halo { fill: none; stroke: var(--gold) }
.halo.current { stroke: #fff6dc }

.shreds {
  fill: none;
  stroke: var(--alarm);
  stroke-width: 2;
  stroke-dasharray: 34 50 5 38 70 61 3 29;
  stroke-linecap: round;
  transform-origin: 500px 480px;
  animation: pop 0.5s ease-out;
}

.tavern .string { fill: none; stroke: #c9a558; stroke-width: 2.5 }
.tavern text { fill: #fff3cf; font: 700 30px var(--font-serif); letter-spacing: 4px; text-anchor: middle }

.sparks { fill: #b8fff0; stroke: #4dffd233; stroke-width: 9; paint-order: stroke }
.sparks circle { animation: appear 1.6s ease-out infinite alternate }

@keyframes appear { from { opacity: 0 } }
@keyframes pop { from { scale: 0.5; stroke-width: 40 } }

[data-ending=lamp] .lamp .bulb { fill: #fff3cf }
[data-ending=lamp] .lamp .lamplight, [data-ending=lamp] .gilding { opacity: 1 }
[data-ending=let_go] .gilding, [data-ending=burst] .gilding { opacity: 0 }
[data-ending=regulars] .moth { opacity: 1; transform: translate(865px, 405px) scale(1.4) }
[data-ending=regulars] .cup { display: none }
[data-ending=moon] .moth { opacity: 1; transform: translate(500px, 245px) scale(2.2) }
[data-ending=moon] .sparks { fill: white; stroke: none; transform: translateY(-230px) scale(1.25) }
[data-ending=sea] .moth { transform: translate(780px, 45px) scale(0.55) }
[data-ending=sea] .wave { fill-opacity: 0.4 }
:is([data-ending=moon], [data-ending=sea]) :is(.shopfront, .sign, .rain), [data-ending=full_stop] .rain { opacity: 0 }
