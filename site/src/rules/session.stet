// The tale that's being played, and the ones that Undo and Redo can bring back.
import ./forecast { Forecast }
import ./tale { Move, Tale }

const most_steps = 1000

pub type Unfinished = Tale where it.ending is none

// The tales that Undo can bring back, oldest first. None has ended, so not even an edited save can
// have Undo burst the amoeba.
pub type Steps = List<Unfinished> where it.size <= most_steps

// Other files can't write these fields, so the page has to change the tale by a call, which a claim
// can see. `news` is what the latest move did, and `undone` has the tales that Redo can put back,
// in the order that it would.
pub type Session {
  pub readonly tale: Tale,
  pub readonly news: Forecast? = none,
  pub readonly steps: Steps,
  pub readonly undone: List<Tale> = [],
}
  // Whatever is put back can be a step again: there's room for it, and nothing follows an ending.
  claim @steps.size + @undone.size <= most_steps
  claim if @tale.ending is not none { @undone.is_empty() }
  claim every i in 1..@undone.size { @undone[i - 1].ending is none }
  // No answer that's waiting will be closed when its turn comes.
  claim if @undone.first() is some(next) { are_answers_open(@tale, next) }
  claim every i in 1..@undone.size { are_answers_open(@undone[i - 1], @undone[i]) }
  // Only a move or a Redo ends a tale, so no other method can burst the amoeba.
  claim every method except [play, put_back] { @tale.ending is none or @tale == old @tale }
  // Redo never leads into a tale that's been left. If anything still waits, the whole run of tales
  // from first to last is just as it was.
  claim every method { @undone.is_empty() or @timeline() == (old self).timeline() }

spec fn Session.timeline(self) -> [Tale] {
  earlier: [Tale] = @steps
  earlier + [@tale] + @undone
}

// A save from before there was regard may have a step whose answer a foe would now refuse.
fn are_answers_open(from: Tale, to: Tale) -> Bool {
  for i in from.choices.size..to.choices.size {
    if not from.allows(:choose(to.choices[i])) { return false }
  }

  true
}

pub fn Session.new(take tale: Tale, take steps: Steps) -> Session {
  claim result.tale == tale and result.steps == steps and result.undone.is_empty()

  Session { tale, steps }
}

// The tugs of one drag are all the same step, so they're taken back together.
pub fn Session.play(edit self, move: Move, is_same_step: Bool) {
  claim @tale == ((old @tale).after(move) else old @tale)
  claim if (old @tale).allows(move) and not is_same_step {
    @steps == (old @steps)[max((old @steps).size - 999, 0)..] + [old @tale]
  } else {
    @steps == old @steps
  }

  claim if (old @tale).allows(move) { @undone.is_empty() } else { @undone == old @undone }

  next = @tale.after(move) else return
  @undone = []
  if not is_same_step {
    if @steps.size == most_steps { @steps.remove(0) }
    @steps.push(@tale)
  }

  @news = forecast.between(@tale, next)
  @tale = next
}

pub fn Session.can_take_back(self) -> Bool { not @steps.is_empty() }

pub fn Session.take_back(edit self) {
  claim if (old @steps).is_empty() { self == old self } else { @steps + [@tale] == old @steps }
  claim if not (old @steps).is_empty() {
    if are_answers_open(@tale, old @tale) {
      @undone == [old @tale] + old @undone
    } else {
      @undone.is_empty()
    }
  }

  earlier = @steps.pop() else return
  if are_answers_open(earlier, @tale) { @undone.insert(0, @tale) } else { @undone = [] }
  @tale = earlier
  @news = none
}

// So stopping short of a closed answer never costs Redo a move that was made by today's rules.
pub proof fn any_move_can_be_put_back(tale: Tale, move: Move) {
  claim if tale.after(move) is some(next) { are_answers_open(tale, next) }
}

pub fn Session.put_back(edit self) {
  claim if (old @undone).is_empty() {
    self == old self
  } else {
    @steps == old @steps + [old @tale] and [@tale] + @undone == old @undone
  }

  // Redo gives no answer that the player couldn't have given by its card.
  claim every i in (old @tale).choices.size..@tale.choices.size {
    (old @tale).allows(:choose(@tale.choices[i]))
  }

  if @undone.is_empty() { return }
  next = @undone.remove(0)
  @steps.push(@tale)
  @news = forecast.between(@tale, next)
  @tale = next
}

pub fn Session.forget_undone(edit self) {
  claim @undone.is_empty() and @tale == old @tale and @steps == old @steps

  @undone = []
}

pub fn Session.start_over(edit self) {
  claim @steps.is_empty() and @undone.is_empty()

  @tale = Tale()
  @news = none
  @steps = []
  @undone = []
}
