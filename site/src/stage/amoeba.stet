// The amoeba: its membrane, the thread of the sentence, and the sparks between believed words.
import ../game
import ../hand
import ../rules/belief { Belief }
import ../rules/ledger
import ../rules/sentence { Word }
import ./camera { Pose }
import ./motion
import ./neon
import ./sign { Tube }

pub view Membranes() {
  live is_taut = game.current.is_taut()
  live width = if game.current.is_at_ease() { 9 } else { 1 + game.current.slack().clamp(0, 8) }

  for i, skin in motion.skins key i {
    <g class="amoeba" class.taut={@is_taut}>
      <path class="aura" d={skin.path(motion.seconds - 0.5)}/>
      <path class="membrane" d={skin.path(motion.seconds)} stroke-width={@width}/>
      <Eyes pose={skin.brow(motion.seconds)}/>
    </g>
  }
}

// The key starts their animation over, so that they widen at each new word.
pub view Eyes(pose: Pose) {
  <g transform={pose.transform()}>
    <g class="eyes" key={game.current.coil.end()}>
      <circle class="white" cx="-15" cy="8" r="13"/>
      <circle class="white" cx="13" cy="10" r="10.5"/>
      <circle class="pupil" cx="-13" cy="3" r="5.5"/>
      <circle class="pupil" cx="13" cy="6" r="4.5"/>
    </g>
  </g>
}

fn line_through(words: [Word]) -> Text { words.map(word => motion.poses[word].point()).join(" ") }

pub view Threads() {
  for body in ledger.bodies(game.current) key body.first {
    size = motion.poses[body.first].size
    <polyline class="thread wide" points={line_through(body.words())} stroke-width={20.0 * size}/>
    <polyline class="thread" points={line_through(body.words())} stroke-width={6.0 * size}/>
  }
}

pub view Bond(held: Belief) {
  live size = motion.poses[held.words()[0]].size

  <polyline class="bond wide" points={line_through(held.words())} stroke-width={30.0 * @size}/>
  <polyline
    class="bond"
    data-belief={held.phrase}
    points={line_through(held.words())}
    stroke-width={6.0 * @size}
  />
}

pub view Bead(word: Word, ...g) {
  <g
    class="word"
    class.believed={game.beliefs.any(held => held.words().has(word))}
    class.sought={hand.sought is some(wanted) and wanted.words().has(word)}
    class.newest={word == game.current.coil.end() - 1}
    data-word={sentence.spell(word)}
    style.--hue={sign.hue(word)}
    transform={motion.poses[word].transform()}
    ...
  >
    <rect x="-57" y="-22" width="114" height="44" rx="19"/>
    <Tube path={neon.in_coil[word]}/>
  </g>
}
