import test_tabs { css, open_tab }
import ../helpers { page_fed, page_resumed, shown_recital }
import ../rules/ending { Ending }
import ../rules/walkthroughs { moves_to }

with test_tabs

test "each word overturns the faith before it" {
  tab = page_fed([:right, :right, :right])
  expect shown_recital(tab) == "YOU ARE THE ONE"
  expect tab.texts(css(".verse h2")) == ["“I am the Chosen.”"]

  tab.click("Swallow MILLIONTH down and left")
  expect shown_recital(tab) == "YOU ARE THE ONE MILLIONTH"
  expect tab.texts(css(".verse del")) == ["I am the Chosen."]
  expect tab.texts(css(".verse h2")) == ["“I am a very small fraction.”"]
}

test "the ledger counts every word, without giving away the ones to come" {
  expect open_tab("/").texts(css(".ledger dt")) == ["Still on the sign: 30"]

  tab = page_fed([:right, :right])
  expect tab.texts(css(".ledger dt")) == ["Inside the amoeba: 3", "Still on the sign: 27"]
  expect tab.texts(css(".ledger dd")) == ["YOU ARE THE", "· ".repeat(27).trim()]
}

// Each heading of the ledger at this ending, followed by its words.
fn ledger_at(outcome: Ending) -> List<Text> {
  page_resumed(moves_to(outcome)).texts(css(".ledger dt, .ledger dd"))
}

test "the ledger says who was given which words" {
  expect ledger_at(:telling) == [
    "Given to the rotifers: 4",
    "YOU ARE THE ONE",
    "Given to the moth: 1",
    "MILLIONTH",
    "Inside the amoeba: 25",
    "CUSTOMER TO WIN NOTHING LESS THAN EVERYTHING WE NEVER LOVED ENOUGH FREE OR HALF PRICE"
      + " UNTIL LIGHT FAILS AND DOORS CLOSE FOREVER PLEASE COME AGAIN",
  ]
}

test "the ledger says which half has which words" {
  expect ledger_at(:divided)[..5] == [
    "In the elder half: 10",
    "YOU ARE THE ONE MILLIONTH CUSTOMER TO WIN NOTHING LESS",
    "In the younger half: 9",
    "THAN EVERYTHING WE NEVER LOVED ENOUGH FREE OR HALF",
    "Still on the sign: 11",
  ]
}

test "the ledger tells words that were set down from words that were spilled" {
  expect ledger_at(:let_go)[..3] == [
    "Set down on the sill: 9",
    "YOU ARE THE ONE MILLIONTH CUSTOMER TO WIN NOTHING",
    "Still on the sign: 21",
  ]
  expect ledger_at(:burst)[..3] == [
    "Spilled in the gutter: 7",
    "YOU ARE THE ONE MILLIONTH CUSTOMER TO",
    "Still on the sign: 23",
  ]
}
