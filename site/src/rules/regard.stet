// What the rotifers and the moth think of the amoeba.
import ./encounter { Choice, Creature, Encounter }

pub type Standing = foe | stranger | friend

// A regard is never stored. It's added up from the answers, so it can't drift from them.
pub fn after(choices: [Choice], creature: Creature) -> Int {
  claim result == choices.sum(choice => earned(creature, choice))

  choices.sum(choice => if choice.encounter.creature == creature { choice.regard } else { 0 })
}

// The owner's table, as the owner laid it out.
spec fn earned(creature: Creature, choice: Choice) -> Int {
  match (creature, choice) {
    (:rotifers, :give_alms) | (:moth, :give_her_a_lamp) => 3
    (:rotifers, :toast_them | :console_them) => 2
    (:moth, :ask_about_death | :show_the_void | :love_her | :level_with_her) => 2
    (:rotifers, :crown_them) | (:moth, :greet_her | :lie_to_her) => 1
    (:rotifers, :deny_them) => -1
    (:rotifers, :eat_the_speaker) | (:moth, :eat_her) => -3
    else => 0
  }
}

pub fn standing_at(regard: Int) -> Standing {
  claim (result == :friend) == (regard >= 2) and (result == :foe) == (regard <= -2)

  match regard {
    ..=-2 => :foe
    -1..=1 => :stranger
    else => :friend
  }
}

// The endings count on this when they say what a foe can't forgive.
test "a foe has always been bitten, and a friend never" {
  (first, second, creature, bite) = each(
    (Encounter.toll, Encounter.parliament, Creature.rotifers, Choice.eat_the_speaker),
    (Encounter.prophecy, Encounter.despair, Creature.moth, Choice.eat_her),
  )
  answers = [each(first.choices()), each(second.choices())][..each(1, 2)].list()
  standing = standing_at(after(answers, creature))
  expect standing == :stranger or answers.has(bite) == (standing == :foe)
}
