// One amoeba's life, and every move that can change it.
import json { Json }
import ./belief { Belief }
import ./cell { Direction }
import ./coil { Coil, least_stretch }
import ./encounter { Choice, Encounter, Creature }
import ./ending { Ending }
import ./regard { Standing }
import ./sentence { Word }

const newborn_membrane = 14

pub const belief_in_division = Belief.half_everything

pub type Move =
  | swallow(Direction)
  | tug(word: Word, direction: Direction)
  | choose(Choice)
  | let_go
  | divide

// Once there's an ending, `coil` is the last shape that the amoeba had. `gifts` says who was given
// each of the words that came before the coil's first. Every move is proved to keep these claims,
// and a saved tale that breaks one can't be read.
pub type Tale {
  pub readonly coil: Coil = Coil(),
  pub readonly membrane: Int = newborn_membrane,
  pub readonly gifts: List<Creature> = [],
  pub readonly choices: List<Choice> = [],
  pub readonly ending: Ending? = none,
}
  claim @gifts.size == @coil.first
  claim (@ending == :burst) == (@coil.stretch() > @membrane)
  // The encounters were answered in turn, each between its own word and the next.
  claim every i in 0..@choices.size { Int(@choices[i].encounter) == i }
  claim every meeting in Encounter.all {
    if Int(meeting) < @choices.size {
      meeting.after <= @coil.end()
    } else {
      @coil.end() <= meeting.after
    }
  }
  // Nothing but those answers has changed the membrane, or given words away.
  claim @membrane == newborn_membrane + @choices.sum(choice => membrane_from(choice))
  claim @gifts == @choices.flat_map(choice => gifts_from(choice))
  claim @coil.first == @choices.sum(choice => words_from(choice))
  // No answer needed a word that had already been given away.
  // allow(slow-guard): by the claims above, there are six answers at most.
  claim every i in 0..@choices.size { has_words_for(@choices[i], @choices[..i]) }
  // No answer lacked a friend that it needed. A foe's refusal isn't checked, since there are honest
  // saves from before foes could refuse.
  // allow(slow-guard): there are six answers at most.
  claim every i in 0..@choices.size { has_friends_for(@choices[i], @choices[..i]) }
  // An answer that ends the tale left it just as it was, and no ending came unearned.
  claim every choice in @choices {
    if choice.outcome is :end(ending) {
      @ending == ending and @coil.end() == choice.encounter.after and has_faith_for(@coil, choice)
    }
  }
  claim if @ending is some(ending) { is_earned(ending, @coil, @choices) }

pub Tale is Json

spec fn membrane_from(choice: Choice) -> Int {
  match choice.outcome {
    :thicken(amount) | :trade(_, _, amount) => amount
    :thin(amount) => -amount
    :end(_) => 0
  }
}

spec fn gifts_from(choice: Choice) -> List<Creature> {
  if choice.outcome is :trade(keeper, words, _) { List.filled(words, keeper) } else { [] }
}

spec fn words_from(choice: Choice) -> Int {
  if choice.outcome is :trade(_, words, _) { words } else { 0 }
}

spec fn has_words_for(choice: Choice, earlier: [Choice]) -> Bool {
  if choice.needs is some(needed) {
    every word in needed.words() { word >= earlier.sum(it => words_from(it)) }
  }
}

spec fn has_faith_for(coil: Coil, choice: Choice) -> Bool {
  if choice.needs is some(needed) { needed.is_held_by(coil) }
}

spec fn has_friends_for(choice: Choice, earlier: [Choice]) -> Bool {
  match choice {
    :moor => regard.after(earlier, :rotifers) >= 2
    :shelter => regard.after(earlier, :moth) >= 2
    :stay => regard.after(earlier, :rotifers) >= 2 and regard.after(earlier, :moth) >= 2
    else => true
  }
}

spec fn is_refused(choice: Choice, earlier: [Choice]) -> Bool {
  (choice == :link_up and regard.after(earlier, :rotifers) <= -2)
    or (choice == :look_up and regard.after(earlier, :moth) <= -2)
}

spec fn is_earned(ending: Ending, coil: Coil, choices: [Choice]) -> Bool {
  match ending {
    :let_go | :burst => coil.end() > 0
    :divided => belief_in_division.is_held_by(coil)
    else => choices.last() is some(choice) and choice.outcome == :end(ending)
  }
}

pub fn Tale.new() -> Tale {
  claim result.ending is none

  Tale {}
}

pub fn Tale.slack(self) -> Int { @membrane - @coil.stretch() }

pub fn Tale.regard(self, creature: Creature) -> Int { regard.after(@choices, creature) }

pub fn Tale.standing(self, creature: Creature) -> Standing { regard.standing_at(@regard(creature)) }

pub fn Tale.first_answer_to(self, creature: Creature) -> Choice? {
  @choices.first_where(choice => choice.encounter.creature == creature)
}

// A creature is met as soon as its first encounter begins, answered or not.
pub fn Tale.has_met(self, creature: Creature) -> Bool {
  Encounter.all.any(meeting => meeting.creature == creature and meeting.after <= @coil.end())
}

// The creatures whose standing closes this answer, whatever the amoeba believes.
pub fn Tale.objectors(self, choice: Choice) -> List<Creature> {
  claim result.is_empty()
    == (has_friends_for(choice, @choices) and not is_refused(choice, @choices))

  Creature.all.filter(
    it => (encounter.needs_friend(choice, it) and @standing(it) != :friend)
      or (encounter.is_closed_by_foe(choice, it) and @standing(it) == :foe)
  )
}

pub fn Tale.next_encounter(self) -> Encounter? {
  if @ending is none { Encounter.all.get(@choices.size) } else { none }
}

// The encounter that's foretold, from the first word on, while it's still some words away.
pub fn Tale.omen(self) -> Encounter? {
  next = try @next_encounter()
  if 0 < @coil.end() < next.after { next } else { none }
}

// The membrane that the next encounter needs, if that's out of reach however the words are folded.
pub fn Tale.need_if_out_of_reach(self) -> Int? {
  claim never panics
  claim if @next_encounter() is some(meeting) {
    square = 12 * (meeting.after - @gifts.size) - 3
    match result {
      some(need) => need > @membrane and (need - 1) * (need - 1) < square <= need * need
      none => @membrane > 0 and square <= @membrane * @membrane
    }
  } else {
    result is none
  }

  need = least_stretch((try @next_encounter()).after - @coil.first)
  if need > @membrane { need } else { none }
}

// Only an answer puts an encounter out of reach, so no swallow or tug needs a mark for it.
pub proof fn folding_changes_no_reach(tale: Tale, move: Move) {
  claim if tale.after(move) is some(next) and next.ending is none and move is not :choose(_) {
    next.need_if_out_of_reach() == tale.need_if_out_of_reach()
  }
}

// The next encounter's answers, but for those that a standing or a gift has closed for good.
pub fn Tale.prospects(self) -> List<Choice> {
  claim every choice: Choice {
    result.has(choice)
      == (@next_encounter() == choice.encounter
        and has_words_for(choice, @choices)
        and has_friends_for(choice, @choices)
        and not is_refused(choice, @choices))
  }

  Choice.all.filter(
    choice => @next_encounter() == choice.encounter
      and @objectors(choice).is_empty()
      and not (choice.needs is some(needed) and needed.is_forfeit(@coil))
  )
}

// Whoever is waiting for an answer. The amoeba can refold meanwhile, but it can't swallow.
pub fn Tale.encounter(self) -> Encounter? {
  claim every meeting: Encounter {
    (result == meeting)
      == (@ending is none
        and @coil.end() == meeting.after
        and every choice in @choices { choice.encounter != meeting })
  }

  next = try @next_encounter()
  if @coil.end() >= next.after { next } else { none }
}

// The tale as this move would leave it, or none if the move isn't allowed.
pub fn Tale.after(self, move: Move) -> Tale? {
  // A step only overflows some two billion cells from where the amoeba began.
  claim never panics except [cell.Cell.step]
  claim if @ending is not none { result is none }

  // A living amoeba can make any tug that its coil can, and any swallow unless someone is waiting.
  claim if move is :tug(word, direction) and @ending is none {
    result?.coil == @coil.tugging(word, direction)
  }

  claim if move is :swallow(direction) and @ending is none {
    result?.coil == if @encounter() is none { @coil.swallowing(direction) } else { none }
  }

  // An answer is open exactly when it's asked for, the amoeba has any belief and any friend that it
  // needs, and no foe refuses it.
  claim if move is :choose(choice) {
    (result is not none)
      == (@encounter() == choice.encounter
        and has_faith_for(@coil, choice)
        and has_friends_for(choice, @choices)
        and not is_refused(choice, @choices))
  }

  claim if move == :divide and @ending is none {
    (result is not none) == belief_in_division.is_held_by(@coil)
  }

  // Only an answer is recorded as one, and the amoeba lets go or divides only when it's told to.
  claim if result is some(next) {
    next.choices == if move is :choose(choice) { @choices + [choice] } else { @choices }
  }

  claim if result is some(next) {
    (next.ending == :let_go) == (move == :let_go) and (next.ending == :divided) == (move == :divide)
  }

  // Only a tug moves a word that stays in the coil.
  claim if result is some(next) and move is not :tug(_, _) {
    every word in next.coil.first..@coil.end() { next.coil.cell_of(word) == @coil.cell_of(word) }
  }

  // Nobody is ever cornered into bursting.
  claim if move == :let_go and @ending is none and @coil.end() > 0 {
    result is some(next) and next.ending == :let_go
  }

  if @ending is not none { return none }
  match move {
    :swallow(direction) if @encounter() is none => @refolded(try @coil.swallowing(direction))
    :tug(word, direction) => @refolded(try @coil.tugging(word, direction))
    :choose(choice) if @is_open(choice) => @answered(choice)
    :let_go if @coil.end() > 0 => Tale { ..self, ending: :let_go }
    :divide if belief_in_division.is_held_by(@coil) => Tale { ..self, ending: :divided }
    else => none
  }
}

// No swallow, tug or way out changes a regard, and an answer changes just its own creature's.
pub proof fn only_answers_change_regard(tale: Tale, move: Move, creature: Creature) {
  claim Tale().regard(creature) == 0
  claim if tale.after(move) is some(next) {
    next.regard(creature) - tale.regard(creature)
      == if move is :choose(choice) and choice.encounter.creature == creature {
        choice.regard
      } else {
        0
      }
  }
}

// However many foes an amoeba has made and beliefs it has lost, it has some answer to give.
pub proof fn nobody_is_left_speechless(tale: Tale) {
  claim if tale.encounter() is not none {
    any choice: Choice { tale.allows(:choose(choice)) }
  }
}

// An answer that's written off is closed, and no move short of answering can bring it back.
pub proof fn no_hope_is_hidden(tale: Tale, move: Move, choice: Choice) {
  claim if tale.allows(:choose(choice)) { tale.prospects().has(choice) }
  claim if tale.after(move) is some(next) and next.ending is none and move is not :choose(_) {
    next.prospects().has(choice) == tale.prospects().has(choice)
  }
}

pub fn Tale.allows(self, move: Move) -> Bool { @after(move) is not none }

pub fn Tale.would_burst(self, move: Move) -> Bool {
  claim result == (@after(move) is some(next) and next.coil.stretch() > next.membrane)

  @after(move) is some(next) and next.ending == :burst
}

// Like `after`, but it also refuses a move that the player has to be warned about.
pub fn Tale.safely_after(self, move: Move) -> Tale? {
  claim if result is some(next) { next.ending != :burst }
  claim result == (if @would_burst(move) { none } else { @after(move) })

  next = try @after(move)
  if next.ending == :burst { none } else { next }
}

pub fn Tale.is_full(self) -> Bool {
  Direction.all.all(direction => @safely_after(:swallow(direction)) is none)
}

pub fn Tale.can_refold(self) -> Bool {
  claim result == any word: Word {
    any direction: Direction { @safely_after(:tug(word, direction)) is not none }
  }

  @coil.words().any(word => Direction.all.any(it => @safely_after(:tug(word, it)) is not none))
}

pub fn Tale.is_jammed(self) -> Bool {
  claim result
    == (@ending is none and every move: Move {
      if move is :swallow(_) | :tug(_, _) | :choose(_) and @allows(move) { @would_burst(move) }
    })

  @ending is none and @is_full() and not @can_answer() and not @can_refold()
}

fn Tale.can_answer(self) -> Bool {
  Choice.all.any(choice => @safely_after(:choose(choice)) is not none)
}

fn Tale.is_open(self, choice: Choice) -> Bool {
  if @encounter() != choice.encounter or not @objectors(choice).is_empty() { return false }
  needed = choice.needs else return true
  needed.is_held_by(@coil)
}

fn Tale.refolded(self, take coil: Coil) -> Tale {
  proved require @ending is none and coil.first == @coil.first
  proved require coil.end() == @coil.end()
    or (coil.end() == @coil.end() + 1 and @encounter() is none)

  ending = fate(coil, @membrane)
  Tale { ..self, coil, ending }
}

fn Tale.answered(self, choice: Choice) -> Tale {
  proved require @is_open(choice)

  // A few answers can't bring the membrane anywhere near overflowing.
  proof answers_change_little(@choices)

  choices = @choices + [choice]
  var coil = @coil, membrane = @membrane, gifts = @gifts
  match choice.outcome {
    :thicken(amount) => membrane += amount
    :thin(amount) => membrane -= amount
    :trade(keeper, words, amount) => {
      coil = @coil.cut(words).1
      gifts += List.filled(words, keeper)
      membrane += amount
    }
    :end(ending) => return Tale { ..self, choices, ending }
  }

  // Even a gift can burst the giver, since words that leave the middle of a coil lay it bare.
  ending = fate(coil, membrane)
  Tale { coil, membrane, gifts, choices, ending }
}

proof fn answers_change_little(choices: [Choice]) {
  claim choices.sum(choice => membrane_from(choice)).abs() <= newborn_membrane * choices.size

  if choices.size > 0 { answers_change_little(choices[..choices.size - 1]) }
}

fn fate(coil: Coil, membrane: Int) -> Ending? {
  if coil.stretch() > membrane { :burst } else { none }
}
