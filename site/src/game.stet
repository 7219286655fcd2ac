// The tale that's being played. Only this file can change it.
import extra/undo
import widgets/dialog
import ./rules/ending { Ending }
import ./rules/forecast { Forecast }
import ./rules/ledger
import ./rules/tale { Move, Tale }

pub var current = Tale()
pub var endings_found: List<Ending> = []
var history = undo.History<Tale>.new()

// What the latest move did.
pub var news: Forecast? = none

pub live beliefs = ledger.beliefs(@current)
pub live can_take_back = @history.can_undo()

// Every move ends up here, which lets app.stet claim when one may burst the amoeba.
// The tugs of one drag are all the same step, so they're taken back together.
pub fn advance(next: Tale, is_same_step: Bool = false) {
  if not is_same_step { @history.record(@current) }
  @news = forecast.between(@current, next)
  @current = next
  if next.ending is some(outcome) and not @endings_found.has(outcome) {
    @endings_found.push(outcome)
  }
}

pub fn take_back() {
  @history.undo(edit @current)
  @news = none
}

pub action play(move: Move) {
  skip if running

  next = @current.after(move) else return
  if next.ending == :burst {
    detail = "That would stretch the membrane to {next.coil.stretch()}, when it could bear only {next.membrane}."
    is_willing = await dialog.confirm(
      "This will burst you",
      detail: detail,
      accept: "Burst anyway",
      decline: "Hold together",
      is_destructive: true,
    )
    if not is_willing { return }
  }

  advance(next)
}

pub action start_over() {
  skip if running

  if @current.ending is none {
    is_sure = await dialog.confirm(
      "Start over?",
      detail: "This amoeba will be forgotten. The endings that you've found won't be.",
      accept: "Forget it",
      decline: "Keep going",
    )
    if not is_sure { return }
  }

  @current = Tale()
  @history.clear()
  @news = none
}
