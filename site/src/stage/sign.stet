// The fascia, which slides along so that the next word hangs over the amoeba.
import ../rules/sentence { Word }
import ./layout
import ./neon

const word_gap = 70.0

// How far along the block the middle of a word is.
fn along(word: Word) -> F64 {
  sentence.span(0, word).sum(earlier => neon.width_on_sign(earlier) + word_gap)
    + neon.width_on_sign(word) / 2.0
}

// The tubes run from pink through violet to blue, which shows a coil's order at a glance.
pub fn hue(word: Word) -> Int { 332 - word * 5 }

// A word is only a blur in the rain until it's the amoeba's turn to swallow it.
pub view Sign(swallowed: Int, is_next_lit: Bool) {
  live shift = layout.on_sign.x - along(min(swallowed, sentence.length - 1))

  <g class="sign" style.transform="translate({@shift}px, {layout.on_sign.y}px)">
    for word in sentence.span(max(swallowed - 6, 0), min(swallowed + 7, sentence.length)) {
      <g
        class.eaten={word < swallowed}
        class.distant={word > swallowed or (word == swallowed and not is_next_lit)}
        style.--hue={hue(word)}
        transform="translate({along(word)} 0)"
      >
        <Tube path={neon.on_sign[word]}/>
      </g>
    }
  </g>
}

// The glow is a few wide, faint strokes, which cost far less to redraw than a blur.
pub view Tube(path: Str) {
  <path class="tube haze" d={path}/>
  <path class="tube glow" d={path}/>
  <path class="tube core" d={path}/>
}
