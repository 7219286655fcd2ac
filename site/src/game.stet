// The tale that's being played. Only this file can change it.
import extra/undo
import widgets/dialog
import ./rules/forecast { Forecast }
import ./rules/ledger
import ./rules/tale { Move, Tale }

pub var current = Tale()
var history = undo.History<Tale>.new()

// What the latest move did.
pub var news: Forecast? = none

pub live beliefs = ledger.beliefs(@current)
pub live can_take_back = @history.can_undo()

// Every move ends up here, which lets app.stet claim when one may burst the amoeba.
// The tugs of one drag are all the same step, so they're taken back together.
pub fn advance(next: Tale, is_same_step: Bool = false) {
  if not is_same_step { @history.record(@current) }
  @news = forecast.between(@current, next)
  @current = next
}

pub fn take_back() {
  @history.undo(edit @current)
  @news = none
}

pub action play(move: Move) {
  skip if running

  next = @current.after(move) else return
  if next.ending == :burst {
    detail = "That would stretch the membrane to {next.coil.stretch()}, when it could bear only {next.membrane}."
    is_willing = await dialog.confirm(
      "This will burst you",
      detail: detail,
      accept: "Burst anyway",
      decline: "Hold together",
      is_destructive: true,
    )
    if not is_willing { return }
  }

  advance(next)
}
