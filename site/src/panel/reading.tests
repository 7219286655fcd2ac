import test_tabs { css, open_tab }
import ../helpers { page_fed }

with test_tabs

test "each word overturns the faith before it" {
  tab = page_fed([:right, :right, :right])
  expect tab.texts(css(".recital")) == ["YOU ARE THE ONE"]
  expect tab.texts(css(".verse h2")) == ["“I am the Chosen.”"]

  tab.click("Swallow MILLIONTH down and left")
  expect tab.texts(css(".recital")) == ["YOU ARE THE ONE MILLIONTH"]
  expect tab.texts(css(".verse del")) == ["I am the Chosen."]
  expect tab.texts(css(".verse h2")) == ["“I am a very small fraction.”"]
}

test "the ledger counts every word, without giving away the ones to come" {
  expect open_tab("/").texts(css(".ledger dt")) == ["Still on the sign: 30"]

  tab = page_fed([:right, :right])
  expect tab.texts(css(".ledger dt")) == ["Inside the amoeba: 3", "Still on the sign: 27"]
  expect tab.texts(css(".ledger dd")) == ["YOU ARE THE", "· ".repeat(27).trim()]
}
