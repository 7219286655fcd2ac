import ../rules/helpers { fed, moth_biter, played, speaker_eater, until }
import ../rules/tale { Move }
import ../rules/walkthroughs { moves_to }

fn told(outcome: Ending, life: [Move]) -> Text {
  epilogue = of(outcome, played(Tale(), life))
  "{epilogue.event} {epilogue.legacy}".replace("\n", " ")
}

test "an ending speaks of the whole sentence only if none of it was given away" {
  (outcome, if_kept, if_given) = each(
    (Ending.full_stop, "the thirty words", "has not given away"),
    (Ending.telling, "from the start.", "has by heart"),
    (Ending.divided, "has a beginning", "where a beginning used to be"),
    (Ending.moon, "take hold. No moth", "her word as a hat"),
  )
  (keeper, giver) = (told(outcome, moves_to(:full_stop)), told(outcome, moves_to(:telling)))
  expect keeper.contains(if_kept) and not keeper.contains(if_given)
  expect giver.contains(if_given) and not giver.contains(if_kept)
}

test "foes come to The Telling as foes" {
  expect told(:telling, speaker_eater.moves()).contains("rotifers under protest, the moth on foot")
  expect told(:telling, moth_biter.moves()).contains("constituencies, the moth to heckle")
}

test "letting go tells of the sign, the membrane and the words as they were" {
  newborn = of(:let_go, fed([])).event
  expect ["long blaze", "could hold more", "its one word"].all(it => newborn.contains(it))

  veteran = told(:let_go, until(moves_to(:regulars), :corner))
  expect ["the dark that it has made", "thin side", "One by one"].all(it => veteran.contains(it))
}
