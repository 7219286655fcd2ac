// One line that says what the player can do next, or what the move under the pointer would do.
import ../game
import ../hand
import ../hint
import ../rules/cell { Direction }
import ../rules/forecast
import ../rules/sentence { Word }
import ../rules/tale { Tale }

pub view Prompt() {
  live foreseen = if hand.considered is some(move) { forecast.of(game.current, move) } else { none }

  <p class="prompt" class.alarm={@foreseen?.bursts == true}>
    if @foreseen is some(foreseen) and hand.considered != hint.advice?.move {
      {foreseen.summary()}
    } else if hint.advice is some(advice) {
      "Instinct says to tug {sentence.spell(advice.word)} into the flashing place. "
      "{advice.tugs_left.with_noun("tug", "tugs")} to go."
    } else if hand.held is some(word) and hand.drag?.word == word {
      "The sentence trails after {sentence.spell(word)}."
    } else if hand.held is some(word) {
      {while_holding(game.current, word)}
    } else {
      {next_step(game.current)}
    }
    // A jam has a line of its own, so that no forecast can hide it.
    <span class="jam" role="status">
      if game.current.is_jammed() {
        " You're jammed: going on would burst you. "
        {ways_out(game.can_take_back, game.current.allows(:divide))}
      }
    </span>
  </p>
}

table ways_out(can_undo: Bool, can_divide: Bool) -> Str {
  true  | true  => "Undo, divide or let go."
  true  | false => "Undo, or let go."
  false | true  => "Divide, or let go."
  false | false => "You can still let go."
}

fn while_holding(tale: Tale, word: Word) -> Text {
  if tale.is_jammed() {
    "Press {sentence.spell(word)} again to put it down."
  } else if Direction.all.any(direction => tale.allows(:tug(word, direction))) {
    "Choose where to tug {sentence.spell(word)}, or press it again to put it down."
  } else {
    "{sentence.spell(word)} is pinned. Try a word nearer the edge, or press it again to put it down."
  }
}

fn next_step(tale: Tale) -> Text {
  if tale.ending is not none { return "The tale is told." }
  if tale.is_jammed() { return "" }
  if tale.waiting_encounter() is not none {
    if not tale.can_refold() { return "Give your answer. You're too taut to refold." }
    return "Give your answer, or drag words about to change what you believe."
  }

  if tale.is_full() {
    return "There's no safe room for the next word. Try dragging words about to make some."
  }

  word = sentence.spell(tale.coil.end())
  match tale.coil.end() {
    0 => "There is a word up there. Press Swallow."
    1..=4 => "Choose a place for {word}. Its number is how much that stretches you."
    5..=7 => "Choose a place for {word}. A gold one presses out a belief."
    _ if tale.can_refold() => "Choose a place for {word}, or drag any word to refold."
    else => "Choose a place for {word}. You're too taut to refold."
  }
}
