import ./helpers { fed, played, taut_line, to_the_toll }
import ./walkthroughs { moves_to }

// Each place that has any words, with those words.
fn accounts(tale: Tale) -> List<Text> {
  Place.all
    .filter(place => place != :sign and not words_at(tale, place).is_empty())
    .map(place => "{place.name}: {sentence.quote(words_at(tale, place))}")
}

test "words go from the sign to the amoeba" {
  expect words_at(Tale(), :sign).size == 30 and accounts(Tale()).is_empty()
  expect words_at(fed(to_the_toll), :sign).size == 22
  expect accounts(fed(to_the_toll)) == ["inside: YOU ARE THE ONE MILLIONTH CUSTOMER TO WIN"]
}

test "letting go leaves the words on the sill, and nobody to believe them" {
  expect beliefs(fed(to_the_toll)) == [:the_customer, :to_you, :you_win]
  tale = played(fed(to_the_toll), [:let_go])
  expect accounts(tale) == ["sill: YOU ARE THE ONE MILLIONTH CUSTOMER TO WIN"]
  expect beliefs(tale).is_empty()
}

test "the word that bursts the amoeba is spilled with the rest" {
  tale = fed(taut_line + [:right])
  expect accounts(tale) == ["gutter: YOU ARE THE ONE MILLIONTH CUSTOMER TO"]
}

test "gifts are the oldest words, and stay with whoever got them" {
  listed = accounts(played(Tale(), moves_to(:telling)))
  expect listed[..2] == ["rotifers: YOU ARE THE ONE", "moth: MILLIONTH"]
  expect listed.size == 3 and listed[2].starts_with("inside: CUSTOMER TO WIN")
}

test "each half knows half, and a belief that spanned the cut is lost" {
  tale = played(Tale(), moves_to(:divided))
  expect accounts(tale) == [
    "elder: YOU ARE THE ONE MILLIONTH CUSTOMER TO WIN NOTHING LESS",
    "younger: THAN EVERYTHING WE NEVER LOVED ENOUGH FREE OR HALF",
  ]
  expect Belief.win_everything.is_held_by(tale.coil) and not beliefs(tale).has(:win_everything)
  expect beliefs(tale).has(:you_win) and beliefs(tale).has(:half_everything)
}
