// What can be foretold of the next encounter: which answers may still open, and if it's out of
// reach.
part of tale

// The next encounter's answers, but for those that a standing or a gift has closed for good.
pub fn Tale.prospects(self) -> List<Choice> {
  claim every choice: Choice {
    result.has(choice)
      == (@next_encounter() == choice.encounter
        and has_words_for(choice, @choices)
        and has_friends_for(choice, @choices)
        and not is_refused(choice, @choices))
  }

  Choice.all.filter(
    choice => @next_encounter() == choice.encounter
      and @objectors(choice).is_empty()
      and not (choice.needs is some(needed) and needed.is_forfeit(@coil))
  )
}

// The membrane that the next encounter needs, if that's out of reach however the words are folded.
pub fn Tale.need_if_out_of_reach(self) -> Int? {
  claim never panics
  claim if @next_encounter() is some(meeting) {
    square = 12 * (meeting.after - @gifts.size) - 3
    match result {
      some(need) => need > @membrane and (need - 1) * (need - 1) < square <= need * need
      none => @membrane > 0 and square <= @membrane * @membrane
    }
  } else {
    result is none
  }

  need = least_stretch((try @next_encounter()).after - @coil.first)
  if need > @membrane { need } else { none }
}

// An answer that's written off is closed, and no move short of answering can bring it back.
pub proof fn no_hope_is_hidden(tale: Tale, move: Move, choice: Choice) {
  claim if tale.allows(:choose(choice)) { tale.prospects().has(choice) }
  claim if tale.after(move) is some(next) and next.ending is none and move is not :choose(_) {
    next.prospects().has(choice) == tale.prospects().has(choice)
  }
}

// Only an answer puts an encounter out of reach, so no swallow or tug needs a mark for it.
pub proof fn folding_changes_no_reach(tale: Tale, move: Move) {
  claim if tale.after(move) is some(next) and next.ending is none and move is not :choose(_) {
    next.need_if_out_of_reach() == tale.need_if_out_of_reach()
  }
}
