import ./cell { Direction }
import ./helpers { coiled }

test "without a fold, the amoeba believes nothing of its own" {
  expect held_by(Coil()).is_empty()
  expect held_by(coiled(List.filled(29, Direction.right))).is_empty()
}

test "a belief comes with its fold, and goes when the words part" {
  folded = coiled([:right, :right, :right, :down_right, :left])
  expect held_by(folded) == [:one_customer, :the_customer]

  tugged = folded.tugging(5, :down_right) else panic("there's room below")
  expect held_by(tugged).is_empty()
}

test "a belief goes with a word that's cut away" {
  (older, newer) = coiled([:right, :right, :right, :down_right, :left]).cut(3)
  expect held_by(older).is_empty() and held_by(newer) == [:one_customer]
}

test "a belief of three words needs all three" {
  hairpin = coiled(List.filled(7, Direction.right) + [:down_left] + List.filled(6, Direction.left))
  expect Belief.you_are_loved.is_held_by(hairpin)
  expect not Belief.you_are_loved.is_held_by(hairpin.cut(1).1)
}
