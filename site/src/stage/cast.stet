// The amoeba's neighbors, and the props that its endings call for.
import ../rules/ending { Ending }
import ../rules/regard { Standing }
import ./amoeba { Eyes }
import ./camera { Pose }
import ./shopfront { scatter }

const sparks: List<Pose> = scatter(seed: 3, count: 160)

pub view Rotifers(is_speaking: Bool, standing: Standing) {
  <g class="rotifers" class.speaking={is_speaking} data-standing={standing.name}>
    for i, (x, size) in [(20, 0.8), (62, 1.05), (106, 0.72), (144, 0.92), (180, 0.6)] key i {
      <g transform="translate({x} 0) scale({size})">
        <Rotifer delay={i * -700} standing={standing}/>
      </g>
    }
    <g transform="translate(108 -92)"><Mood standing={standing}/></g>
  </g>
}

view Rotifer(delay: Int, standing: Standing) {
  <g class="rotifer" style.animation-delay="{delay}ms">
    <path d="M-7 0l7 -8l7 8M0 -8c-3 -14 -17 -22 -15 -42q1 -9 5 -14l-6 -12h32l-6 12q4 5 5 14c2 20 -12 28 -15 42z"/>
    <path d="M-6 -22q6 3 12 0"/>
    // A friend grins with open arms, and a foe scowls and bristles.
    match standing {
      :friend => <path
        class="manner"
        d="M-7 -56q7 9 14 0M-15 -42q-10 -3 -13 -16M15 -42q10 -3 13 -16"
      />
      :stranger => <path d="M-4 -52q4 4 8 0"/>
      :foe => <path
        class="manner"
        d="M-5 -50q5 -7 10 0M-10 -71l8 5M10 -71l-8 5M-15 -52l-10 -5M-15 -42h-11M-11 -31l-9 5M15 -52l10 -5M15 -42h11M11 -31l9 5"
      />
    }
    <ellipse class="gut" cy="-37" rx="6" ry="8"/>
    for side in [-1, 1] {
      <ellipse class="wheel" cx={side * 11} cy="-80" rx="10" ry="6"/>
      <circle class="eyespot" cx={side * 4} cy="-63" r="2"/>
    }
  </g>
}

// This shows a standing by shape, even on a phone, where a face is too small to read.
view Mood(standing: Standing) {
  match standing {
    :friend => <path class="heart" d="M0 14c-30 -20 -12 -40 0 -22c12 -18 30 2 0 22z"/>
    :stranger => {}
    :foe => <path class="bolt" d="M8 -26l-22 24h11l-6 20l23 -27h-11z"/>
  }
}

pub view Moth(is_speaking: Bool, has_word: Bool, standing: Standing) {
  <g class="moth" class.speaking={is_speaking} class.laden={has_word} data-standing={standing.name}>
    for side in [-1, 1] {
      <g transform="scale({side} 1)">
        <g class="wings">
          <path class="hind" d="M4 2q46 -2 48 22q-4 22 -26 22q-18 -8 -22 -44z"/>
          <path class="fore" d="M4 -10q36 -34 76 -28q2 32 -22 48q-28 6 -54 -6z"/>
          <path class="veins" d="M8 -6l62 -26M8 -2l54 4M72 -34q0 24 -18 39M10 10l20 30"/>
          <circle cx="46" cy="-12" r="10" fill="#2a1d45" stroke="#ffd36b" stroke-width="3"/>
          <circle cx="44" cy="-15" r="2.5" fill="white"/>
          <circle cx="32" cy="24" r="4.5" fill="#2a1d45"/>
          if standing == :foe { <path class="brow" d="M30 -12l32 -16"/> }
        </g>
        <path class="feeler" d="M2 -22q4 -18 20 -26"/>
      </g>
    }
    <ellipse cy="6" rx="7" ry="25" fill="#e9dff0"/>
    <circle cy="-18" r="7.5" fill="#f6f0fa"/>
    <path class="veins" d="M-6 8h12M-6 15h12M-4 22h8"/>
    for side in [-1, 1] { <circle cx={side * 4} cy="-19" r="2.4" fill="#2a1d45"/> }
    <g transform="translate(0 -62)"><Mood standing={standing}/></g>
  </g>
}

// These serve as stars in the sky, and as the amoeba's descendants in the sea.
view Sparks() {
  <g class="sparks">
    for i, spark in sparks key i {
      <circle cx={spark.x} cy={spark.y} r={spark.size * 1.6} style.animation-delay="{i * -170}ms"/>
    }
  </g>
}

// The paper cup stands upside down on the sill, with the full stop for its lamp.
view Tavern() {
  <g class="tavern">
    <circle cx="800" cy="600" r="520" fill="url(#lamplight)" opacity="0.7"/>
    for swag in -2..6 {
      <g transform="translate({swag * 250} 168)">
        <path class="string" d="M0 0q125 70 250 0"/>
        for (x, y, hue) in [(50, 22, 330), (125, 35, 42), (200, 22, 155)] key x {
          <path d="M{x - 16} {y}h32l-16 36z" fill="hsl({hue} 95% 72%)"/>
        }
      </g>
    }
    <g transform="translate(865 712)">
      <path d="M-100 0l26 -226h148l26 226z" fill="#d8d2e6"/>
      <path d="M-86 -122l7.5 -64h157l7.5 64z" fill="#b3546f"/>
      <text y="-143">"OPEN"</text>
      <path d="M-34 0v-62a34 34 0 0 1 68 0v62z" fill="#ffd98f" stroke="#8a5a2b" stroke-width="4"/>
      <path d="M-106 0h72M34 0h72" stroke="white" stroke-width="9" stroke-linecap="round"/>
      <path class="string" d="M-88 -108h-30v16"/>
      <circle cx="-118" cy="-82" r="60" fill="url(#lamplight)"/>
      <circle class="full-stop" cx="-118" cy="-82" r="9"/>
    </g>
  </g>
}

pub view Props(outcome: Ending) {
  <g class="props">
    match outcome {
      :sea => <Sparks/>
      :moon => {
        <Sparks/>
        <circle cx="500" cy="380" r="330" fill="#dfe4ff" opacity="0.5" filter="url(#fog)"/>
        <circle cx="500" cy="380" r="300" fill="#7f8bc9"/>
        for (x, y, radius) in [(360, 230, 44), (650, 210, 28), (700, 330, 50), (430, 610, 36)]
            key x {
          <circle cx={x} cy={y} r={radius} fill="#6c77b5"/>
        }
      }
      :ring => {
        <ellipse
          class="halo"
          cx="500"
          cy="440"
          rx="410"
          ry="245"
          stroke-width="34"
          filter="url(#mist)"
        />
        <ellipse class="halo current" cx="500" cy="440" rx="410" ry="245" stroke-width="6"/>
      }
      :regulars => <Tavern/>
      :full_stop => {
        <circle cx="1050" cy="700" r="950" fill="url(#lamplight)"/>
        <circle cx="500" cy="82" r="70" fill="url(#lamplight)"/>
      }
      :burst => {
        <ellipse class="shreds" cx="500" cy="480" rx="470" ry="290"/>
        <Eyes pose={Pose { x: 500.0, y: 505.0, size: 1.3 }}/>
      }
      else => {}
    }
  </g>
}
