// Who the amoeba meets along the block, and what each of its answers costs.
import json { Json }
import ./belief { Belief }
import ./ending { Ending }
import ./sentence

// Each one bars the way once the amoeba has swallowed `after` words.
pub table Encounter | after: Int {
  toll              | 8
  prophecy          | 13
  parliament        | 17
  despair           | 23
  flood             | 27
  corner            | 30
}

pub type Keeper = rotifers | moth
pub Keeper is Json

pub type Outcome =
  | thicken(Int)
  | thin(Int)
  | trade(keeper: Keeper, words: Size, membrane: Int)
  | end(Ending)

pub table Choice  | encounter: Encounter | needs: Belief?     | outcome: Outcome {
  crown_them      | :toll                | :you_win           | :thicken(4)
  toast_them      | :toll                | :to_you            | :thicken(3)
  see_the_manager | :toll                | :the_customer      | :thicken(3)
  deny_them       | :toll                | :one_customer      | :thicken(2)
  shove_through   | :toll                | none               | :thicken(1)
  greet_her       | :prophecy            | :we_are            | :thicken(4)
  ask_about_death | :prophecy            | :one_less          | :thicken(3)
  show_the_void   | :prophecy            | :the_nothing       | :thicken(3)
  eat_her         | :prophecy            | :win_everything    | :thin(2)
  nod             | :prophecy            | none               | :thicken(1)
  give_alms       | :parliament          | :free_everything   | :trade(keeper: :rotifers, words: 4, membrane: 3)
  console_them    | :parliament          | :you_are_enough    | :thicken(3)
  eat_the_speaker | :parliament          | :never_enough      | :thicken(2)
  abstain         | :parliament          | none               | :thicken(1)
  lie_to_her      | :despair             | :light_never_fails | :thicken(4)
  love_her        | :despair             | :you_are_loved     | :thicken(4)
  level_with_her  | :despair             | :everything_fails  | :thicken(3)
  give_her_a_lamp | :despair             | :free_light        | :trade(keeper: :moth, words: 1, membrane: 3)
  tiptoe          | :despair             | none               | :thicken(1)
  open_every_pore | :flood               | :never_close       | :thicken(2)
  float           | :flood               | :you_are_light     | :thicken(1)
  link_up         | :flood               | :we_win            | :thin(1)
  look_up         | :flood               | :loved_forever     | :end(:moon)
  ride_it         | :flood               | :free_forever      | :end(:sea)
  brace           | :flood               | none               | :thin(4)
  begin_again     | :corner              | :you_again         | :end(:ring)
  move_in         | :corner              | :light_again       | :end(:lamp)
  gather_them     | :corner              | :come_close        | :end(:telling)
  stop            | :corner              | none               | :end(:full_stop)
}

pub Choice is Json

pub fn Encounter.choices(self) -> List<Choice> {
  Choice.all.filter(choice => choice.encounter == self)
}

test "every encounter has one answer that takes no faith" {
  expect each(Encounter.all).choices().count(choice => choice.needs is none) == 1
}

test "each encounter comes after the word that its scene was written for" {
  expect Encounter.all.map(meeting => "{sentence.spell(meeting.after - 1)}")
    == ["WIN", "WE", "FREE", "FAILS", "FOREVER", "AGAIN"]
}
