import ./helpers { at_the_toll, fed, played }

test "a newborn holds six words straight, and has to fold for the seventh" {
  tale = fed(List.filled(5, Direction.right))
  expect tale.slack() == 1
  expect tale.would_burst(:swallow(:right)) and tale.safely_after(:swallow(:right)) is none
  expect played(tale, [:swallow(:right)]).ending == :burst

  folded = played(tale, [:swallow(:down_left)])
  expect folded.slack() == 0 and folded.ending is none
}

test "an encounter stops the swallowing, but not the folding, until it's answered" {
  tale = at_the_toll()
  expect tale.encounter() == :toll
  expect not tale.allows(:swallow(:left)) and tale.allows(:tug(7, :down_right))

  answered = played(tale, [:choose(:crown_them)])
  expect answered.membrane == 18 and answered.allows(:swallow(:left))
  expect not answered.allows(:choose(:crown_them)) and not answered.allows(:choose(:nod))
}

test "an answer closes when its belief comes apart" {
  tale = played(at_the_toll(), [:tug(7, :down_right)])
  expect not tale.allows(:choose(:crown_them)) and tale.allows(:choose(:shove_through))
}

test "a wound can burst an amoeba that was safe" {
  tale = played(at_the_toll(), [
    :choose(:shove_through), :swallow(:down_right), :swallow(:down_left), :swallow(:up_left),
    :swallow(:up_left), :swallow(:up_right),
  ])
  expect tale.membrane == 15 and tale.coil.stretch() == 15
  expect tale.would_burst(:choose(:eat_her)) and not tale.would_burst(:choose(:nod))
}

test "there's nothing to let go of at first, and nothing to do after an ending" (move: Move) {
  expect not Tale().allows(:let_go)
  expect not played(at_the_toll(), [:let_go]).allows(move)
}

test "every belief opens something" {
  held = each(Belief.all)
  expect held == belief_in_division or Choice.all.any(choice => choice.needs == held)
}
