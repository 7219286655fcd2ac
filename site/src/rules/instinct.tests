import ./helpers { fed, played, to_the_toll, walled_in, zigzag }

test "the tugs that it finds bring the belief about" {
  wanted = each(Belief.you_win, Belief.to_you, Belief.the_customer, Belief.one_customer)
  tale = fed(zigzag)
  expect not wanted.is_held_by(tale.coil)

  refolded = played(tale, find_tugs(tale, :believe(wanted)) else panic("there is a way"))
  expect wanted.is_held_by(refolded.coil) and refolded.ending is none
}

test "it makes room when the newest word is walled in" {
  tale = fed(walled_in)
  expect Direction.all.all(direction => not tale.allows(:swallow(direction)))

  refolded = played(tale, find_tugs(tale, :make_room) else panic("there is a way"))
  expect Direction.all.any(direction => refolded.safely_after(:swallow(direction)) is not none)
}

test "it has nothing to do for a belief that's held, and no way to one that isn't swallowed" {
  expect find_tugs(fed(to_the_toll), :believe(:you_win))?.size == 0
  expect find_tugs(fed(to_the_toll), :believe(:never_close)) is none
}
