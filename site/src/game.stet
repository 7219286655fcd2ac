// The tale that's being played. Only this file can change it.
import widgets/dialog
import ./rules/ledger
import ./rules/tale { Move, Tale }

pub var current = Tale()

pub live beliefs = ledger.beliefs(@current)

// Every move ends up here, which lets app.stet claim when one may burst the amoeba.
pub fn advance(next: Tale) { @current = next }

pub action play(move: Move) {
  skip if running

  next = @current.after(move) else return
  if next.ending == :burst {
    detail = "That would stretch the membrane to {next.coil.stretch()}, when it could bear only {next.membrane}."
    is_willing = await dialog.confirm(
      "This will burst you",
      detail: detail,
      accept: "Burst anyway",
      decline: "Hold together",
      is_destructive: true,
    )
    if not is_willing { return }
  }

  advance(next)
}
