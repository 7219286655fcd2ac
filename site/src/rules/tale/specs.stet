// The terms of the claims on a tale and its moves, which are also what a save has to satisfy. They
// restate the rules apart from the code that they check, so that one slip can't change both.
part of tale

spec fn membrane_from(choice: Choice) -> Int {
  match choice.outcome {
    :thicken(amount) | :trade(_, _, amount) => amount
    :thin(amount) => -amount
    :end(_) => 0
  }
}

spec fn gifts_from(choice: Choice) -> List<Creature> {
  if choice.outcome is :trade(keeper, words, _) { List.filled(words, keeper) } else { [] }
}

spec fn words_from(choice: Choice) -> Int {
  if choice.outcome is :trade(_, words, _) { words } else { 0 }
}

spec fn has_words_for(choice: Choice, earlier: [Choice]) -> Bool {
  if choice.needs is some(needed) {
    every word in needed.words() { word >= earlier.sum(it => words_from(it)) }
  }
}

spec fn has_faith_for(coil: Coil, choice: Choice) -> Bool {
  if choice.needs is some(needed) { needed.is_held_by(coil) }
}

spec fn has_friends_for(choice: Choice, earlier: [Choice]) -> Bool {
  match choice {
    :moor => regard.after(earlier, :rotifers) >= 2
    :shelter => regard.after(earlier, :moth) >= 2
    :stay => regard.after(earlier, :rotifers) >= 2 and regard.after(earlier, :moth) >= 2
    else => true
  }
}

spec fn is_refused(choice: Choice, earlier: [Choice]) -> Bool {
  (choice == :link_up and regard.after(earlier, :rotifers) <= -2)
    or (choice == :look_up and regard.after(earlier, :moth) <= -2)
}

spec fn is_earned(ending: Ending, coil: Coil, choices: [Choice]) -> Bool {
  match ending {
    :let_go | :burst => coil.end() > 0
    :divided => belief_in_division.is_held_by(coil)
    else => choices.last() is some(choice) and choice.outcome == :end(ending)
  }
}

proof fn answers_change_little(choices: [Choice]) {
  claim choices.sum(choice => membrane_from(choice)).abs() <= newborn_membrane * choices.size

  if choices.size > 0 { answers_change_little(choices[..choices.size - 1]) }
}
