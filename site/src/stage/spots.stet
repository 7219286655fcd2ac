// The empty cells that a word can be put in, each marked with what that would do.
import ../game
import ../rules/cell { Cell, Direction }
import ../rules/forecast { Forecast }
import ../rules/sentence { Word }
import ../rules/tale { Move, Tale }
import ./camera { Camera, Pose }

data Spot { key direction: Direction, cell: Cell, move: Move, label: Text, forecast: Forecast }

live spots = spots_to_swallow(game.current)

fn spots_to_swallow(tale: Tale) -> List<Spot> {
  word = Word.of(tale.coil.end()) else return []

  // The first word has nothing to lie beside, so every direction comes to the same.
  if word == 0 {
    return [Direction.right].filter_map(it => spot(tale, word, it, :swallow(it), "Swallow YOU"))
  }

  Direction.all.filter_map(
    it => spot(tale, word, it, :swallow(it), "Swallow {sentence.spell(word)} {it.label}")
  )
}

fn spot(tale: Tale, word: Word, direction: Direction, move: Move, label: Str) -> Spot? {
  foreseen = try forecast.of(tale, move)
  Spot { direction, cell: try foreseen.next.coil.cell_of(word), move, label, forecast: foreseen }
}

pub view Spots(lens: Camera) {
  for offered in @spots {
    <SpotButton offered={offered} pose={lens.pose(offered.cell)}/>
  }
}

view SpotButton(offered: Spot, pose: Pose) {
  live cost = game.current.slack() - offered.forecast.next.slack()

  <g
    class="spot"
    class.bursts={offered.forecast.bursts()}
    class.gains={not offered.forecast.gained.is_empty()}
    role="button"
    tabindex="0"
    aria-label={offered.label}
    aria-description={offered.forecast.summary()}
    transform={pose.transform()}
    on.click={game.play(offered.move)}
    on.keydown.enter.prevent={game.play(offered.move)}
    on.keydown.space.prevent={game.play(offered.move)}
  >
    <rect x="-58" y="-28" width="116" height="56" rx="28"/>
    if offered.forecast.bursts() {
      <text y="6">"BURSTS"</text>
    } else if offered.forecast.gained.first() is some(gained) {
      <text class="promise" y="-1">{gained.phrase}</text>
      <text class="cost" y="17">"{"✦".repeat(offered.forecast.gained.size)} {signed(@cost)}"</text>
    } else {
      <text y="6">{signed(@cost)}</text>
    }
  </g>
}

fn signed(amount: Int) -> Text {
  if amount < 0 { "−{-amount}" } else { "+{amount}" }
}
