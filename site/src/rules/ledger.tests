import ./helpers { at_the_toll, fed, played }

// Each place that has any words, with those words.
fn accounts(tale: Tale) -> List<Text> {
  Place.all
    .filter(place => place != :sign and not words_at(tale, place).is_empty())
    .map(place => "{place.name}: {sentence.quote(words_at(tale, place))}")
}

test "words go from the sign to the amoeba" {
  expect words_at(Tale(), :sign).size == 30 and accounts(Tale()).is_empty()
  expect words_at(at_the_toll(), :sign).size == 22
  expect accounts(at_the_toll()) == ["inside: YOU ARE THE ONE MILLIONTH CUSTOMER TO WIN"]
}

test "letting go leaves the words on the sill, and nobody to believe them" {
  expect beliefs(at_the_toll()) == [:the_customer, :to_you, :you_win]
  tale = played(at_the_toll(), [:let_go])
  expect accounts(tale) == ["sill: YOU ARE THE ONE MILLIONTH CUSTOMER TO WIN"]
  expect beliefs(tale).is_empty()
}

test "the word that bursts the amoeba is spilled with the rest" {
  tale = fed([:right, :right, :right, :right, :right, :right])
  expect accounts(tale) == ["gutter: YOU ARE THE ONE MILLIONTH CUSTOMER TO"]
}
