// The tale that's being played, and the endings found so far. Only this file can change them.
import storage
import extra/undo
import widgets/dialog
import ./rules/ending { Ending }
import ./rules/forecast { Forecast }
import ./rules/ledger
import ./rules/saves
import ./rules/tale { Move, Tale }

live saved_tale =
  storage.slot("tale", Tale(), from_text: saves.read_tale, on.outside_change: follow_other_tab())

live saved_endings = storage.slot("endings", List<Ending>())

// This is kept apart from the slot, so that the tale goes on in a browser that won't save it.
pub var current: Tale = @saved_tale.value
var history = undo.History<Tale>.new()

// What the latest move did.
pub var news: Forecast? = none

pub live beliefs = ledger.beliefs(@current)
pub live can_take_back = @history.can_undo()
pub live endings_found = saves.endings_found(@saved_endings.value)

pub action play(move: Move) {
  skip if running

  before = copy @current
  next = before.after(move) else return
  if next.ending == :burst {
    is_willing = await dialog.confirm(
      "This will burst you",
      detail: "That would stretch the membrane to {next.coil.stretch()},"
        + " when it could bear only {next.membrane}.",
      accept: "Burst anyway",
      decline: "Hold together",
      is_destructive: true,
    )

    // Another tab may have moved the tale on while the question was open.
    if not is_willing or @current != before { return }
  }

  advance(next)
}

// Every move ends up here, which lets app.stet claim when one may burst the amoeba. The tugs of one
// drag are all the same step, so they're taken back together.
pub fn advance(next: Tale, is_same_step: Bool = false) {
  if not is_same_step { @history.record(@current) }
  @news = forecast.between(@current, next)
  @current = next
  @saved_tale.set(next)
  if next.ending is some(outcome) {
    @saved_endings.change(found => if not found.has(outcome) { found.push(outcome) })
  }
}

pub fn take_back() {
  if not @history.undo(edit @current) { return }
  @news = none
  @saved_tale.set(@current)
}

pub action start_over() {
  skip if running

  if @current.ending is none {
    is_sure = await dialog.confirm(
      "Start over?",
      detail: "This amoeba will be forgotten. The endings that you've found won't be.",
      accept: "Forget it",
      decline: "Keep going",
    )
    if not is_sure { return }
  }

  take_up(Tale())
  @saved_tale.set(@current)
}

fn follow_other_tab() { take_up(@saved_tale.value) }

fn take_up(take other: Tale) {
  @current = other
  @history.clear()
  @news = none
}
