// The empty cells that a word can be put in, each marked with what that would do.
import ../game
import ../hand
import ../hint
import ../rules/cell { Cell, Direction }
import ../rules/forecast { Forecast }
import ../rules/sentence { Word }
import ../rules/tale { Move, Tale }
import ../story/numerals
import ./camera { Camera, Pose }

data Spot { key direction: Direction, cell: Cell, move: Move, label: Text, forecast: Forecast }

live spots = if hand.held is some(word) {
  spots_to_tug(game.current, word)
} else {
  spots_to_swallow(game.current)
}

fn spots_to_tug(tale: Tale, word: Word) -> List<Spot> {
  Direction.all.filter_map(
    it => spot(tale, word, it, :tug(word, it), "Tug {sentence.spell(word)} {it.label}")
  )
}

fn spots_to_swallow(tale: Tale) -> List<Spot> {
  word = Word.of(tale.coil.end()) else return []

  // The first word has nothing to lie beside, so every direction comes to the same.
  if word == 0 {
    return [Direction.right].filter_map(it => spot(tale, word, it, :swallow(it), "Swallow YOU"))
  }

  Direction.all.filter_map(
    it => spot(tale, word, it, :swallow(it), "Swallow {sentence.spell(word)} {it.label}")
  )
}

fn spot(tale: Tale, word: Word, direction: Direction, move: Move, label: Str) -> Spot? {
  foreseen = try forecast.of(tale, move)
  Spot { direction, cell: try foreseen.next.coil.cell_of(word), move, label, forecast: foreseen }
}

pub view Spots(lens: Camera) {
  for offered in @spots {
    <SpotButton offered={offered} pose={lens.pose(offered.cell)}/>
  }
}

// The second half of a double click is ignored, as is a key's repeat, since by then this stands for
// another move. Space acts as it's let go, or that would press a button in the warning.
view SpotButton(offered: Spot, pose: Pose) {
  live is_advised = hint.advice?.move == offered.move

  <g
    class="spot"
    class.bursts={offered.forecast.bursts}
    class.jams={offered.forecast.jams}
    class.gains={not offered.forecast.gained.is_empty()}
    class.beckons={@is_advised or game.current.coil.end() == 0}
    autofocus={@is_advised}
    role="button"
    tabindex="0"
    aria-label={offered.label}
    aria-description={offered.forecast.summary()}
    transform={pose.transform()}
    on.click={
      // A tap brings the focus too, which shouldn't leave a forecast behind.
      hand.focus(none)
      if event.click_count < 2 { game.play(offered.move) }
    }
    on.keydown.enter.prevent={if not event.repeat { game.play(offered.move) }}
    on.keydown.space.prevent={}
    on.keyup.space={game.play(offered.move)}
    on.pointerenter={hand.hover(:place(offered.direction))}
    on.pointerleave={hand.hover(none)}
    on.focus={hand.focus(:place(offered.direction))}
    on.blur={hand.focus(none)}
  >
    <rect x="-58" y="-28" width="116" height="56" rx="28"/>
    if offered.forecast.jams { <text class="jam">"JAMS "</text> }
    <g class="marking"><Marking foreseen={offered.forecast}/></g>
    <hand.Presence control={:place(offered.direction)}/>
  </g>
}

// There's only room to name one belief, so a star stands for each that would be gained.
view Marking(foreseen: Forecast) {
  live cost = numerals.signed(game.current.slack() - foreseen.next.slack())

  if game.current.coil.end() == 0 {
    <text y="6">"Swallow"</text>
  } else if foreseen.bursts {
    <text y="6">"BURSTS"</text>
  } else if foreseen.gained.first() is some(gained) {
    <text class="promise" y="-2">{gained.phrase}</text>
    <text class="cost" y="17">" {"✦".repeat(foreseen.gained.size)} {@cost}"</text>
  } else if foreseen.lost.first() is some(lost) {
    <text class="promise broken" y="-2">{lost.phrase}</text>
    <text class="cost" y="17">" {@cost}"</text>
  } else {
    <text y="6">{@cost}</text>
  }
}
