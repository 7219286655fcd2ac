// How the amoeba stands with the rotifers and the moth, and which answers that closes.
part of tale

pub fn Tale.regard(self, creature: Creature) -> Int { regard.after(@choices, creature) }

pub fn Tale.standing(self, creature: Creature) -> Standing { regard.standing_at(@regard(creature)) }

// A creature is met as soon as its first encounter begins, answered or not.
pub fn Tale.has_met(self, creature: Creature) -> Bool {
  Encounter.all.any(meeting => meeting.creature == creature and meeting.after <= @coil.end())
}

pub fn Tale.first_answer_to(self, creature: Creature) -> Choice? {
  @choices.first_where(choice => choice.encounter.creature == creature)
}

// The creatures whose standing closes this answer, whatever the amoeba believes.
pub fn Tale.objectors(self, choice: Choice) -> List<Creature> {
  claim result.is_empty()
    == (has_friends_for(choice, @choices) and not is_refused(choice, @choices))

  Creature.all.filter(
    it => (encounter.needs_friend(choice, it) and @standing(it) != :friend)
      or (encounter.is_closed_by_foe(choice, it) and @standing(it) == :foe)
  )
}

// No swallow, tug or way out changes a regard, and an answer changes just its own creature's.
pub proof fn only_answers_change_regard(tale: Tale, move: Move, creature: Creature) {
  claim Tale().regard(creature) == 0
  claim if tale.after(move) is some(next) {
    next.regard(creature) - tale.regard(creature)
      == if move is :choose(choice) and choice.encounter.creature == creature {
        choice.regard
      } else {
        0
      }
  }
}
