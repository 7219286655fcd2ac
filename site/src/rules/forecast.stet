// What a move would do, worked out so that it can be shown before it's made.
import ./belief { Belief }
import ./cell
import ./encounter { Choice }
import ./ledger
import ./tale { Move, Tale }

pub data Forecast { next: Tale, gained: List<Belief>, lost: List<Belief>, jams: Bool }

pub fn of(tale: Tale, move: Move) -> Forecast? {
  claim never panics except [cell.Cell.step]
  claim (result is not none) == tale.allows(move)
  claim if result is some(forecast) {
    tale.after(move) == forecast.next and names_every_change(forecast, tale)
  }

  claim (result is some(forecast) and forecast.bursts()) == tale.would_burst(move)
  claim (result is some(forecast) and forecast.jams)
    == (tale.after(move) is some(next) and next.is_jammed())

  between(tale, try tale.after(move))
}

pub fn between(tale: Tale, take next: Tale) -> Forecast {
  claim result.next == next and names_every_change(result, tale)
  claim result.jams == next.is_jammed()

  (before, after) = (ledger.beliefs(tale), ledger.beliefs(next))
  Forecast {
    next,
    gained: after.filter(held => not before.has(held)),
    lost: before.filter(held => not after.has(held)),
    jams: next.is_jammed(),
  }
}

spec fn names_every_change(forecast: Forecast, from: Tale) -> Bool {
  every held: Belief {
    (was_held, is_held) = (ledger.beliefs(from).has(held), ledger.beliefs(forecast.next).has(held))
    forecast.gained.has(held) == (is_held and not was_held)
      and forecast.lost.has(held) == (was_held and not is_held)
  }
}

// A player who heeds the marks always has a next move that neither bursts nor gives up.
pub proof fn an_unmarked_move_leaves_a_way_on(tale: Tale, move: Move) {
  claim if of(tale, move) is some(foreseen) and not foreseen.jams and foreseen.next.ending is none {
    any onward: Move {
      foreseen.next.after(onward) is some(later)
        and later.ending is not some(:burst | :let_go | :divided)
    }
  }
}

pub fn Forecast.bursts(self) -> Bool { @next.ending == :burst }

// Whether the tale would go on, with its next encounter out of reach.
pub fn Forecast.strands(self) -> Bool { @next.unmet_need() is not none }

pub proof fn an_answer_strands_when_its_omen_would_say_so(tale: Tale, choice: Choice) {
  claim if of(tale, :choose(choice)) is some(foreseen) {
    foreseen.strands()
      == (tale.after(:choose(choice)) is some(next)
        and next.omen() is not none
        and next.unmet_need() is not none)
  }
}

pub fn Forecast.summary(self) -> Text {
  var text = "Stretch {@next.coil.stretch()} of {@next.membrane}."
  if @bursts() { return "{text} This would burst you." }
  if @next.ending is not none { return "This would end the tale." }
  if @jams { text.add(" This would jam you.") }
  if not @gained.is_empty() { text.add(" Gain {phrases(@gained)}.") }
  if not @lost.is_empty() { text.add(" Lose {phrases(@lost)}.") }
  text
}

pub fn phrases(beliefs: [Belief]) -> Text { beliefs.map(held => held.phrase).join(", ") }
