// Whether the amoeba has a safe move left.
part of tale

pub fn Tale.is_jammed(self) -> Bool {
  claim result
    == (@ending is none and every move: Move {
      if move is :swallow(_) | :tug(_, _) | :choose(_) and @allows(move) { @would_burst(move) }
    })

  @ending is none and @is_full() and not @can_answer() and not @can_refold()
}

pub fn Tale.is_full(self) -> Bool {
  Direction.all.all(direction => @safely_after(:swallow(direction)) is none)
}

fn Tale.can_answer(self) -> Bool {
  Choice.all.any(choice => @safely_after(:choose(choice)) is not none)
}

pub fn Tale.can_refold(self) -> Bool {
  claim result == any word: Word {
    any direction: Direction { @safely_after(:tug(word, direction)) is not none }
  }

  @coil.words().any(word => Direction.all.any(it => @safely_after(:tug(word, it)) is not none))
}

// However many foes an amoeba has made and beliefs it has lost, it has some answer to give.
pub proof fn nobody_is_left_speechless(tale: Tale) {
  claim if tale.waiting_encounter() is not none {
    any choice: Choice { tale.allows(:choose(choice)) }
  }
}
