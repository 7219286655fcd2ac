// What a move would do, worked out so that it can be shown before it's made.
import ./belief { Belief }
import ./cell
import ./encounter { Choice }
import ./ledger
import ./tale { Move, Tale }

// It's all worked out once, since a view reads each part several times, and looking for a jam tries
// every move. `puts_out_of_reach` is about the next encounter of a tale that would go on.
pub data Forecast {
  next: Tale,
  gained: List<Belief>,
  lost: List<Belief>,
  bursts: Bool,
  jams: Bool,
  puts_out_of_reach: Bool,
}

pub fn of(tale: Tale, move: Move) -> Forecast? {
  claim never panics except [cell.Cell.step]
  claim (result is not none) == tale.allows(move)
  claim if result is some(forecast) {
    tale.after(move) == forecast.next and names_every_change(forecast, tale)
  }

  claim (result is some(forecast) and forecast.bursts) == tale.would_burst(move)
  claim (result is some(forecast) and forecast.jams)
    == (tale.after(move) is some(next) and next.is_jammed())

  between(tale, try tale.after(move))
}

pub fn between(tale: Tale, take next: Tale) -> Forecast {
  claim result.next == next and names_every_change(result, tale)
  claim result.bursts == (next.ending == :burst) and result.jams == next.is_jammed()
  claim result.puts_out_of_reach == (next.need_if_out_of_reach() is not none)

  (before, after) = (ledger.beliefs(tale), ledger.beliefs(next))
  Forecast {
    next,
    gained: after.filter(held => not before.has(held)),
    lost: before.filter(held => not after.has(held)),
    bursts: next.ending == :burst,
    jams: next.is_jammed(),
    puts_out_of_reach: next.need_if_out_of_reach() is not none,
  }
}

spec fn names_every_change(forecast: Forecast, from: Tale) -> Bool {
  every held: Belief {
    (was_held, is_held) = (ledger.beliefs(from).has(held), ledger.beliefs(forecast.next).has(held))
    forecast.gained.has(held) == (is_held and not was_held)
      and forecast.lost.has(held) == (was_held and not is_held)
  }
}

// A player who heeds the marks always has a next move that neither bursts nor gives up.
pub proof fn an_unmarked_move_leaves_a_way_on(tale: Tale, move: Move) {
  claim if of(tale, move) is some(foreseen) and not foreseen.jams and foreseen.next.ending is none {
    any onward: Move {
      foreseen.next.after(onward) is some(later)
        and later.ending is not some(:burst | :let_go | :divided)
    }
  }
}

pub proof fn a_card_and_its_omen_agree_on_reach(tale: Tale, choice: Choice) {
  claim if of(tale, :choose(choice)) is some(foreseen) {
    foreseen.puts_out_of_reach
      == (tale.after(:choose(choice)) is some(next)
        and next.foretold_encounter() is not none
        and next.need_if_out_of_reach() is not none)
  }
}

pub fn Forecast.summary(self) -> Text {
  var text = "Stretch {@next.coil.stretch()} of {@next.membrane}."
  if @bursts { return "{text} This would burst you." }
  if @next.ending is not none { return "This would end the tale." }
  if @jams { text.add(" This would jam you.") }
  if not @gained.is_empty() { text.add(" Gain {phrases(@gained)}.") }
  if not @lost.is_empty() { text.add(" Lose {phrases(@lost)}.") }
  text
}

pub fn phrases(beliefs: [Belief]) -> Text { beliefs.map(held => held.phrase).join(", ") }
