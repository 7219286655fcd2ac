// The set: Lumen & Wick's window, and the weather. It runs well past the picture's edges, so that
// it fills a stage of any shape.
import random
import ./camera { Pose }

const droplets: List<Pose> = scatter(seed: 7, count: 190)
const street_lights: List<Pose> = scatter(seed: 21, count: 24)

// The lamps that didn't sell, each with where it hangs and the length of its flex.
const lamps: List<(Int, Int)> = [
  (-260, 150), (-120, 90), (95, 170), (215, 70), (390, 40), (660, 55), (800, 190), (905, 300),
  (1130, 120), (1280, 200),
]

// Places strewn over the window, which are the same every time for a given seed.
pub fn scatter(seed: Int, count: Int) -> List<Pose> {
  var dice = random.new(seed)
  List.filled_by(count, _ => Pose {
    x: -300.0 + 1600.0 * dice.float(),
    y: 185.0 + 515.0 * dice.float(),
    size: 0.4 + dice.float() * dice.float() * 1.5,
  })
}

pub view Shopfront() {
  <Materials/>
  <rect fill="url(#bricks)" x="-1500" y="-1200" width="4000" height="3200"/>
  <rect fill="url(#pane)" x="-1500" y="160" width="4000" height="555"/>
  <g filter="url(#mist)">
    for i, light in street_lights key i {
      <circle
        cx={light.x}
        cy={light.y}
        r={light.size * 30.0}
        fill="hsl({190 + i * 47 % 220} 90% 60%)"
        opacity="0.17"
      />
    }
  </g>
  for (x, flex) in lamps key x { <Lamp x={x} flex={flex}/> }
  <text class="gilding" x="500" y="690">"LUMEN & WICK · LAMPS · SINCE 1961"</text>
  <rect fill="url(#spill)" x="-1500" y="160" width="4000" height="380"/>
  <path
    class="sheen"
    d="M240 160h130l-330 555h-130zM420 160h36l-330 555h-36zM1040 160h90l-330 555h-90z"
  />
  for i, drop in droplets key i { <use href="#droplet" transform={drop.transform()}/> }
  <path class="woodwork" d="M-22 160h24v555h-24zM998 160h24v555h-24zM-1500 712h4000v22h-4000z"/>
  <rect class="fascia" x="-1500" y="8" width="4000" height="148"/>
  <path class="woodwork" d="M-1500 -6h4000v14h-4000zM-1500 154h4000v12h-4000z"/>
}

view Lamp(x: Int, flex: Int) {
  <g class="lamp" transform="translate({x} {160 + flex})">
    <circle class="lamplight" cy="48" r="150" fill="url(#lamplight)"/>
    <circle class="bulb" cy="44" r="10"/>
    <path d="M0 {-flex}V0M-6 0h12v9q32 6 36 33h-84q4 -27 36 -33z"/>
  </g>
}

view Materials() {
  <defs>
    <filter id="mist" x="-60%" y="-90%" width="220%" height="280%">
      <feGaussianBlur stdDeviation="15"/>
    </filter>
    <filter id="fog" x="-90%" y="-120%" width="280%" height="340%">
      <feGaussianBlur stdDeviation="19"/>
    </filter>
    <pattern id="bricks" width="90" height="60" patternUnits="userSpaceOnUse">
      <rect width="90" height="60" fill="#1c1229"/>
      <path d="M0 1h90M0 31h90M20 0v30M65 30v30" stroke="#0b0816" stroke-width="3"/>
    </pattern>
    <linearGradient id="pane" x2="0" y2="1">
      <stop stop-color="#140f30"/>
      <stop offset="1" stop-color="#081424"/>
    </linearGradient>
    <linearGradient id="spill" x2="0" y2="1">
      <stop stop-opacity="0.26"/>
      <stop offset="1" stop-opacity="0"/>
    </linearGradient>
    <radialGradient id="lamplight">
      <stop stop-color="#ffd98f" stop-opacity="0.7"/>
      <stop offset="1" stop-color="#ff9d4d" stop-opacity="0"/>
    </radialGradient>
    <g id="droplet">
      <path d="M0 -6q5 5 4.5 8a4.5 4.5 0 0 1 -9 0q-0.5 -3 4.5 -8" fill="#b9c6ff" opacity="0.14"/>
      <path d="M-3 3q3 4 6 0" fill="none" stroke="#f5c9ff" opacity="0.5"/>
    </g>
  </defs>
}

// `level` is the height of the water's surface in the picture.
pub view Flood(level: Int, is_breaking: Bool) {
  <g class="flood" class.breaking={is_breaking} style.transform="translateY({level}px)">
    if is_breaking {
      <rect class="glare" x="-1600" y="-199" width="4400" height="230"/>
    }
    <path class="wave far" d={waves}/>
    if not is_breaking { <g transform="translate(945 -8)"><Cup/></g> }
    <path class="wave" d={waves}/>
    if is_breaking { <Breaker/> }
  </g>
}

// The crest stands higher than any coil can reach, so that the amoeba never hides the cup.
view Breaker() {
  <g class="breaker">
    <g transform="translate(262 -300) rotate(16) scale(1.35)"><Cup/></g>
    <path
      class="swell"
      d="{crest}C330 -215 215 -215 190 -135C165 -40 290 60 560 130C760 180 1100 190 2800 190V2000H-1600z"
    />
    <path
      class="sinew"
      d="M-200 10C-20 -30 20 -225 200 -245M-90 70C70 10 50 -190 190 -218M60 120C150 60 70 -90 160 -180M190 -135C165 -40 290 60 560 130C760 180 1100 190 2800 190"
    />
    <path
      class="sinew"
      d="M-300 200C-100 220 40 170 90 60M150 200C300 330 600 300 1200 260M330 380C560 400 800 350 1300 350"
    />
    <path class="foam" d={crest}/>
    <path class="claws" d={claws}/>
    for i, (x, y, radius) in spray key i {
      <circle class="spray" cx={x} cy={y} r={radius} style.animation-delay="{i * -230}ms"/>
    }
  </g>
}

const crest = "M-1600 0H-330C-60 -10 -20 -270 215 -275C320 -277 400 -235 415 -160"

// The foam hangs from the lip in hooks.
const claws = "M225 -274q34 8 34 40q10 -16 6 -38q40 12 38 48q12 -18 8 -38q38 18 32 52q14 -14 12 -32q32 24 22 60q16 -12 16 -28q20 30 4 66q34 -24 18 -62C385 -260 310 -286 225 -274z"

const spray: List<(Int, Int, Int)> = [
  (150, -292, 5), (108, -276, 3), (352, -284, 6), (396, -262, 4), (432, -226, 7), (452, -184, 4),
  (466, -236, 3),
]

view Cup() {
  <g class="cup">
    <path d="M-20 -32h40l-7 52h-26z" fill="#d8d2e6"/>
    <path d="M-18 -17h36l-2.4 18h-31.2z" fill="#b3546f"/>
    <path d="M-22 -33h44" stroke="white" stroke-width="4" stroke-linecap="round"/>
  </g>
}

const waves: Text = "M-1600 0q50 -16 100 0" + "t100 0".repeat(43) + "v2000h-4400z"

pub view Rain() {
  <svg class="rain" aria-hidden="true">
    <pattern id="streaks" width="260" height="400" patternUnits="userSpaceOnUse">
      <path d="M14 20v44M58 250v30M91 120v58M133 330v46M160 40v26M197 200v52M241 90v34"/>
    </pattern>
    <rect width="100%" height="100%" fill="url(#streaks)"/>
  </svg>
}
