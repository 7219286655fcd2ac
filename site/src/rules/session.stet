// The tale that's being played, and the earlier ones that Undo can bring back.
import ./forecast { Forecast }
import ./tale { Move, Tale }

const most_steps = 1000

pub type Unfinished = Tale where it.ending is none

// The tales that Undo can bring back, oldest first. None has ended, so not even an edited save can
// have Undo burst the amoeba.
pub type Steps = List<Unfinished> where it.size <= most_steps

// Other files can't write these fields, so the page has to change the tale by a call, which a claim
// can see. `news` is what the latest move did.
pub type Session {
  pub readonly tale: Tale,
  pub readonly news: Forecast? = none,
  pub readonly steps: Steps,
}
  // Only a move ends a tale, so no other method can burst the amoeba.
  claim every method except [play] { @tale.ending is none or @tale == old @tale }

pub fn Session.new(take tale: Tale, take steps: Steps) -> Session {
  claim result.tale == tale and result.steps == steps

  Session { tale, steps }
}

// The tugs of one drag are all the same step, so they're taken back together.
pub fn Session.play(edit self, move: Move, is_same_step: Bool) {
  claim @tale == ((old @tale).after(move) else old @tale)
  claim if (old @tale).allows(move) and not is_same_step {
    @steps == (old @steps)[max((old @steps).size - 999, 0)..] + [old @tale]
  } else {
    @steps == old @steps
  }

  next = @tale.after(move) else return
  if not is_same_step {
    if @steps.size == most_steps { @steps.remove(0) }
    @steps.push(@tale)
  }

  @news = forecast.between(@tale, next)
  @tale = next
}

pub fn Session.can_take_back(self) -> Bool { not @steps.is_empty() }

pub fn Session.take_back(edit self) {
  claim if (old @steps).is_empty() { self == old self } else { @steps + [@tale] == old @steps }

  @tale = @steps.pop() else return
  @news = none
}

pub fn Session.start_over(edit self) {
  claim @steps.is_empty()

  @tale = Tale()
  @news = none
  @steps = []
}
