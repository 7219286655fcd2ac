import ./helpers { coiled, fed, played, straggler, taut_line, to_the_toll, toaster }
import ./walkthroughs { moves_to }

test "a newborn holds six words straight, and has to fold for the seventh" {
  tale = fed(taut_line)
  expect tale.slack() == 1
  expect tale.would_burst(:swallow(:right)) and tale.safely_after(:swallow(:right)) is none
  expect played(tale, [:swallow(:right)]).ending == :burst

  folded = played(tale, [:swallow(:down_left)])
  expect folded.slack() == 0 and folded.ending is none
}

test "an encounter stops the swallowing, but not the folding, until it's answered" {
  tale = fed(to_the_toll)
  expect tale.waiting_encounter() == :toll
  expect not tale.allows(:swallow(:left)) and tale.allows(:tug(7, :down_right))

  answered = played(tale, [:choose(:crown_them)])
  expect answered.membrane == 18 and answered.allows(:swallow(:left))
  expect not answered.allows(:choose(:crown_them)) and not answered.allows(:choose(:nod))
}

test "an answer closes when its belief comes apart" {
  tale = played(fed(to_the_toll), [:tug(7, :down_right)])
  expect not tale.allows(:choose(:crown_them)) and tale.allows(:choose(:shove_through))
}

test "a wound can burst an amoeba that was safe" {
  tale = played(Tale(), straggler.moves())
  expect tale.membrane == 15 and tale.coil.stretch() == 15
  expect tale.would_burst(:choose(:eat_her)) and not tale.would_burst(:choose(:nod))
}

test "there's nothing to let go of at first, and nothing to do after an ending" (move: Move) {
  expect not Tale().allows(:let_go)
  expect not played(fed(to_the_toll), [:let_go]).allows(move)
}

test "every belief opens something" {
  held = each(Belief.all)
  expect held == belief_in_division or Choice.all.any(choice => choice.needs == held)
}

// A tale as it's saved, but with none of its claims, so that a test can tamper with it.
data Save {
  coil: Coil,
  membrane: Int,
  gifts: List<Creature>,
  choices: List<Choice>,
  ending: Ending?,
}

Save is Json

fn save_of(tale: Tale) -> Save { json.decode<Save>(json.encode(tale)) }

fn save_at(outcome: Ending) -> Save { save_of(played(Tale(), moves_to(outcome))) }

fn is_believed(save: Save) -> Bool { json.try_decode<Tale>(json.encode(save)) is not none }

test "a tale reads back as it was saved, at every step to every ending" {
  var tale = Tale()
  for move in moves_to(each(Ending.all)) {
    tale = played(tale, [move])
    expect json.try_decode<Tale>(json.encode(save_of(tale))) == tale
  }
}

test "a save can't have an ending that wasn't earned" {
  ending = each(Ending.all)
  expect not is_believed(Save { ..save_of(Tale()), ending })
  expect is_believed(Save { ..save_of(fed([:right])), ending }) == (ending == :let_go)
  expect is_believed(Save { ..save_at(:ring), ending }) == (ending == :ring)
}

test "a save can't go on from a last answer, or lack the belief that it took" {
  expect not is_believed(Save { ..save_at(:moon), ending: none })

  stopped = save_at(:full_stop)
  expect not Belief.you_again.is_held_by(stopped.coil)
  expect not is_believed(Save {
    ..stopped,
    choices: stopped.choices[..5] + [:begin_again],
    ending: :ring,
  })
}

test "a save can't answer an encounter early, twice, out of turn or not at all" {
  at_toll = save_of(fed(to_the_toll))
  expect is_believed(Save { ..at_toll, membrane: 15, choices: [:shove_through] })
  expect not is_believed(Save { ..save_of(fed([:right])), membrane: 15, choices: [:shove_through] })
  expect not is_believed(Save {
    ..at_toll,
    membrane: 16,
    choices: [:shove_through, :shove_through],
  })

  expect not is_believed(Save { ..at_toll, membrane: 15, choices: [:nod] })

  past_toll = coiled(to_the_toll + [:left])
  expect past_toll.stretch() <= 14 and not is_believed(Save { ..at_toll, coil: past_toll })
}

test "a save has just the membrane and the gifts that its answers gave" {
  honest = save_at(:telling)
  expect not is_believed(Save {
    ..honest,
    membrane: each(honest.membrane + 1, 5000, Int.max_value()),
  })

  expect not is_believed(Save { ..honest, gifts: honest.gifts.reversed() })

  young = save_of(fed([:right, :right]))
  expect not is_believed(Save { ..young, coil: young.coil.cut(1).1, gifts: [:moth] })
}

test "a save can't have answered with YOU after giving it away" {
  var save = save_at(:telling)
  expect save.choices[4] == :link_up
  save.choices[4] = :open_every_pore
  save.membrane += 3
  expect is_believed(save)

  save.choices[4] = :float
  save.membrane -= 1
  expect not is_believed(save)
}

test "a save can't have been helped by a friend that it hadn't made" {
  var save = save_of(played(Tale(), toaster.moves() + [:choose(:moor)]))
  expect is_believed(save)
  save.choices[4] = :shelter
  expect not is_believed(save)

  save.choices[4] = :moor
  save.choices[0] = :see_the_manager
  expect not is_believed(save)
}
