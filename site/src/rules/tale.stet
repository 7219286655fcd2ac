// One amoeba's life, and every move that can change it. The parts in tale/ only ask about a tale.
import json { Json }
import ./belief { Belief }
import ./cell { Direction }
import ./coil { Coil, least_stretch }
import ./encounter { Choice, Encounter, Creature }
import ./ending { Ending }
import ./regard { Standing }
import ./sentence { Word }

part tale/specs, tale/standings, tale/omens, tale/jams

const newborn_membrane = 14

pub const belief_in_division = Belief.half_everything

pub type Move =
  | swallow(Direction)
  | tug(word: Word, direction: Direction)
  | choose(Choice)
  | let_go
  | divide

// Once there's an ending, `coil` is the last shape that the amoeba had. `gifts` says who was given
// each of the words that came before the coil's first. Every move is proved to keep these claims,
// and a saved tale that breaks one can't be read.
pub type Tale {
  pub readonly coil: Coil = Coil(),
  pub readonly membrane: Int = newborn_membrane,
  pub readonly gifts: List<Creature> = [],
  pub readonly choices: List<Choice> = [],
  pub readonly ending: Ending? = none,
}
  claim @gifts.size == @coil.first
  claim (@ending == :burst) == (@coil.stretch() > @membrane)
  // The encounters were answered in turn, each between its own word and the next.
  claim every i in 0..@choices.size { Int(@choices[i].encounter) == i }
  claim every meeting in Encounter.all {
    if Int(meeting) < @choices.size {
      meeting.after <= @coil.end()
    } else {
      @coil.end() <= meeting.after
    }
  }
  // Nothing but those answers has changed the membrane, or given words away.
  claim @membrane == newborn_membrane + @choices.sum(choice => membrane_from(choice))
  claim @gifts == @choices.flat_map(choice => gifts_from(choice))
  claim @coil.first == @choices.sum(choice => words_from(choice))
  // No answer needed a word that had already been given away.
  // allow(slow-guard): by the claims above, there are six answers at most.
  claim every i in 0..@choices.size { has_words_for(@choices[i], @choices[..i]) }
  // No answer lacked a friend that it needed. A foe's refusal isn't checked, since there are honest
  // saves from before foes could refuse.
  // allow(slow-guard): there are six answers at most.
  claim every i in 0..@choices.size { has_friends_for(@choices[i], @choices[..i]) }
  // An answer that ends the tale left it just as it was, and no ending came unearned.
  claim every choice in @choices {
    if choice.outcome is :end(ending) {
      @ending == ending and @coil.end() == choice.encounter.after and has_faith_for(@coil, choice)
    }
  }
  claim if @ending is some(ending) { is_earned(ending, @coil, @choices) }

pub Tale is Json

pub fn Tale.new() -> Tale {
  claim result.ending is none

  Tale {}
}

// The tale as this move would leave it, or none if the move isn't allowed.
pub fn Tale.after(self, move: Move) -> Tale? {
  // A step only overflows some two billion cells from where the amoeba began.
  claim never panics except [cell.Cell.step]
  claim if @ending is not none { result is none }

  // A living amoeba can make any tug that its coil can, and any swallow unless someone is waiting.
  claim if move is :tug(word, direction) and @ending is none {
    result?.coil == @coil.tugging(word, direction)
  }

  claim if move is :swallow(direction) and @ending is none {
    result?.coil == if @waiting_encounter() is none { @coil.swallowing(direction) } else { none }
  }

  // An answer is open exactly when it's asked for, the amoeba has any belief and any friend that it
  // needs, and no foe refuses it.
  claim if move is :choose(choice) {
    (result is not none)
      == (@waiting_encounter() == choice.encounter
        and has_faith_for(@coil, choice)
        and has_friends_for(choice, @choices)
        and not is_refused(choice, @choices))
  }

  claim if move == :divide and @ending is none {
    (result is not none) == belief_in_division.is_held_by(@coil)
  }

  // Only an answer is recorded as one, and the amoeba lets go or divides only when it's told to.
  claim if result is some(next) {
    next.choices == if move is :choose(choice) { @choices + [choice] } else { @choices }
  }

  claim if result is some(next) {
    (next.ending == :let_go) == (move == :let_go) and (next.ending == :divided) == (move == :divide)
  }

  // Only a tug moves a word that stays in the coil.
  claim if result is some(next) and move is not :tug(_, _) {
    every word in next.coil.first..@coil.end() { next.coil.cell_of(word) == @coil.cell_of(word) }
  }

  // Nobody is ever cornered into bursting.
  claim if move == :let_go and @ending is none and @coil.end() > 0 {
    result is some(next) and next.ending == :let_go
  }

  if @ending is not none { return none }
  match move {
    :swallow(direction) if @waiting_encounter() is none =>
      @refolded(try @coil.swallowing(direction))
    :tug(word, direction) => @refolded(try @coil.tugging(word, direction))
    :choose(choice) if @is_open(choice) => @answered(choice)
    :let_go if @coil.end() > 0 => Tale { ..self, ending: :let_go }
    :divide if belief_in_division.is_held_by(@coil) => Tale { ..self, ending: :divided }
    else => none
  }
}

fn Tale.is_open(self, choice: Choice) -> Bool {
  if @waiting_encounter() != choice.encounter or not @objectors(choice).is_empty() { return false }
  needed = choice.needs else return true
  needed.is_held_by(@coil)
}

fn Tale.refolded(self, take coil: Coil) -> Tale {
  proved require @ending is none and coil.first == @coil.first
  proved require coil.end() == @coil.end()
    or (coil.end() == @coil.end() + 1 and @waiting_encounter() is none)

  ending = fate(coil, @membrane)
  Tale { ..self, coil, ending }
}

fn Tale.answered(self, choice: Choice) -> Tale {
  proved require @is_open(choice)

  // A few answers can't bring the membrane anywhere near overflowing.
  proof answers_change_little(@choices)

  choices = @choices + [choice]
  var coil = @coil, membrane = @membrane, gifts = @gifts
  match choice.outcome {
    :thicken(amount) => membrane += amount
    :thin(amount) => membrane -= amount
    :trade(keeper, words, amount) => {
      coil = @coil.cut(words).1
      gifts += List.filled(words, keeper)
      membrane += amount
    }
    :end(ending) => return Tale { ..self, choices, ending }
  }

  // Even a gift can burst the giver, since words that leave the middle of a coil lay it bare.
  ending = fate(coil, membrane)
  Tale { coil, membrane, gifts, choices, ending }
}

fn fate(coil: Coil, membrane: Int) -> Ending? {
  if coil.stretch() > membrane { :burst } else { none }
}

pub fn Tale.allows(self, move: Move) -> Bool { @after(move) is not none }

pub fn Tale.would_burst(self, move: Move) -> Bool {
  claim result == (@after(move) is some(next) and next.coil.stretch() > next.membrane)

  @after(move) is some(next) and next.ending == :burst
}

// Like `after`, but it also refuses a move that the player has to be warned about.
pub fn Tale.safely_after(self, move: Move) -> Tale? {
  claim if result is some(next) { next.ending != :burst }
  claim result == (if @would_burst(move) { none } else { @after(move) })

  next = try @after(move)
  if next.ending == :burst { none } else { next }
}

// The first encounter that hasn't been answered. It's foretold while its word is still on the sign,
// and waiting once that has been swallowed.
pub fn Tale.next_encounter(self) -> Encounter? {
  if @ending is none { Encounter.all.get(@choices.size) } else { none }
}

// What the omen tells of. There's no omen before the first word.
pub fn Tale.foretold_encounter(self) -> Encounter? {
  next = try @next_encounter()
  if 0 < @coil.end() < next.after { next } else { none }
}

// While one is waiting for its answer, the amoeba can refold, but it can't swallow.
pub fn Tale.waiting_encounter(self) -> Encounter? {
  claim every meeting: Encounter {
    (result == meeting)
      == (@ending is none
        and @coil.end() == meeting.after
        and every choice in @choices { choice.encounter != meeting })
  }

  next = try @next_encounter()
  if @coil.end() >= next.after { next } else { none }
}

pub fn Tale.slack(self) -> Int { @membrane - @coil.stretch() }

// An amoeba that has let go or divided has membrane to spare, whatever its last coil took.
pub fn Tale.is_at_ease(self) -> Bool { @ending is some(:let_go | :divided) }

pub fn Tale.is_taut(self) -> Bool { not @is_at_ease() and @slack() <= 1 }
