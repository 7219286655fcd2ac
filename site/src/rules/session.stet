// The tale that's being played, and the earlier ones that Undo can bring back.
import extra/undo
import ./forecast { Forecast }
import ./tale { Move, Tale }

type Unfinished = Tale where it.ending is none

// Other files can't write these fields, so the page has to change the tale by a call, which a claim
// can see. `news` is what the latest move did.
pub type Session {
  pub readonly tale: Tale,
  pub readonly news: Forecast? = none,
  history: undo.History<Unfinished> = undo.History<Unfinished>.new(),
}
  // Only a move ends a tale, so no other method can burst the amoeba.
  claim every method except [play] { @tale.ending is none or @tale == old @tale }

pub fn Session.new(take tale: Tale) -> Session {
  claim result.tale == tale

  Session { tale }
}

// The tugs of one drag are all the same step, so they're taken back together.
pub fn Session.play(edit self, move: Move, is_same_step: Bool) {
  claim @tale == ((old @tale).after(move) else old @tale)

  next = @tale.after(move) else return
  if not is_same_step { @history.record(@tale) }
  @news = forecast.between(@tale, next)
  @tale = next
}

pub fn Session.can_take_back(self) -> Bool { @history.can_undo() }

pub fn Session.take_back(edit self) {
  var earlier: Unfinished = Tale()
  if not @history.undo(edit earlier) { return }
  @tale = earlier
  @news = none
}

pub fn Session.start_over(edit self) {
  @tale = Tale()
  @news = none
  @history.clear()
}
