// Who the amoeba meets along the block, and what each of its answers costs.
import json { Json }
import ./belief { Belief }
import ./ending { Ending }
import ./sentence

// Each one bars the way once the amoeba has swallowed `after` words.
pub table Encounter | after: Int | creature: Creature? {
  toll              | 8          | :rotifers
  prophecy          | 13         | :moth
  parliament        | 17         | :rotifers
  despair           | 23         | :moth
  flood             | 27         | none
  corner            | 30         | none
}

pub type Creature = rotifers | moth
pub Creature is Json

pub type Outcome =
  | thicken(Int)
  | thin(Int)
  | trade(keeper: Creature, words: Size, membrane: Int)
  | end(Ending)

// `regard` is how much an answer changes the regard of the creature who gets it.
pub table Choice  | encounter: Encounter | needs: Belief?     | regard: Int | outcome: Outcome {
  crown_them      | :toll                | :you_win           | 1           | :thicken(4)
  toast_them      | :toll                | :to_you            | 2           | :thicken(3)
  see_the_manager | :toll                | :the_customer      | 0           | :thicken(3)
  deny_them       | :toll                | :one_customer      | -1          | :thicken(2)
  shove_through   | :toll                | none               | 0           | :thicken(1)
  greet_her       | :prophecy            | :we_are            | 1           | :thicken(4)
  ask_about_death | :prophecy            | :one_less          | 2           | :thicken(3)
  show_the_void   | :prophecy            | :the_nothing       | 2           | :thicken(3)
  eat_her         | :prophecy            | :win_everything    | -3          | :thin(2)
  nod             | :prophecy            | none               | 0           | :thicken(1)
  give_alms       | :parliament          | :free_everything   | 3           | :trade(keeper: :rotifers, words: 4, membrane: 3)
  console_them    | :parliament          | :you_are_enough    | 2           | :thicken(3)
  eat_the_speaker | :parliament          | :never_enough      | -3          | :thicken(2)
  abstain         | :parliament          | none               | 0           | :thicken(1)
  lie_to_her      | :despair             | :light_never_fails | 1           | :thicken(4)
  love_her        | :despair             | :you_are_loved     | 2           | :thicken(4)
  level_with_her  | :despair             | :everything_fails  | 2           | :thicken(3)
  give_her_a_lamp | :despair             | :free_light        | 3           | :trade(keeper: :moth, words: 1, membrane: 3)
  tiptoe          | :despair             | none               | 0           | :thicken(1)
  open_every_pore | :flood               | :never_close       | 0           | :thicken(2)
  float           | :flood               | :you_are_light     | 0           | :thicken(1)
  link_up         | :flood               | :we_win            | 0           | :thin(1)
  moor            | :flood               | none               | 0           | :thin(1)
  shelter         | :flood               | none               | 0           | :thin(1)
  look_up         | :flood               | :loved_forever     | 0           | :end(:moon)
  ride_it         | :flood               | :free_forever      | 0           | :end(:sea)
  brace           | :flood               | none               | 0           | :thin(4)
  begin_again     | :corner              | :you_again         | 0           | :end(:ring)
  move_in         | :corner              | :light_again       | 0           | :end(:lamp)
  gather_them     | :corner              | :come_close        | 0           | :end(:telling)
  stay            | :corner              | :loved_again       | 0           | :end(:regulars)
  stop            | :corner              | none               | 0           | :end(:full_stop)
}

pub Choice is Json

pub table needs_friend(choice: Choice, creature: Creature) -> Bool {
  :moor    | :rotifers => true
  :shelter | :moth     => true
  :stay    | _         => true
  _        | _         => false
}

pub table is_closed_by_foe(choice: Choice, creature: Creature) -> Bool {
  :link_up | :rotifers => true
  :look_up | :moth     => true
  _        | _         => false
}

pub fn Encounter.choices(self) -> List<Choice> {
  Choice.all.filter(choice => choice.encounter == self)
}

test "every encounter has one answer that takes no faith and no friend" {
  friendless = each(Encounter.all)
    .choices()
    .filter(it => not Creature.all.any(creature => needs_friend(it, creature)))
  expect friendless.count(choice => choice.needs is none) == 1
}

test "each encounter comes after the word that its scene was written for" {
  expect Encounter.all.map(meeting => "{sentence.spell(meeting.after - 1)}")
    == ["WIN", "WE", "FREE", "FAILS", "FOREVER", "AGAIN"]
}
