import test_tabs { css }
import ./helpers { offer, open_answers, page_fed, page_resumed, shown_beliefs, shown_prompt }
import ./rules/helpers as tales { to_the_toll, until, walled_in, zigzag }
import ./rules/walkthroughs { Walkthrough, moves_to }

with test_tabs

test "a hint opens its answer in just as many tugs as it says" {
  tab = page_fed(zigzag)
  tab.click("Hint for YOU WIN")
  expect tab.count(css(".sought")) == 2 and tab.count(css(".sought[data-word=WIN]")) == 1

  promised = shown_prompt(tab).split(' ').list().filter_map(part => part.to_int())[0]
  expect promised > 1
  for _ in 0..promised {
    expect not shown_beliefs(tab).has("YOU WIN") and tab.is_focused(css(".beckons"))
    tab.click(css(".beckons"))
  }

  expect open_answers(tab).has("Tell them that they win") and tab.count(css(".spot")) == 0
}

test "a hint is dropped on Escape, or when another word is picked up" {
  tab = page_fed(zigzag)
  tab.click("Hint for YOU WIN")
  tab.press("escape")
  expect tab.count(css(".spot")) == 0

  tab.click("Hint for YOU WIN")
  tab.click("Pick up MILLIONTH")
  expect tab.count(css(".beckons")) == 0
}

test "a hint doesn't outlast the encounter" {
  tab = page_fed(to_the_toll)
  tab.click("Hint for ONE CUSTOMER")
  tab.click(offer("Shove through the wheels"))
  expect tab.count(css(".beckons, .sought")) == 0 and tab.is_visible("Swallow NOTHING left")
}

test "a hint frees an amoeba that has walled itself in" {
  tab = page_fed(walled_in)
  tab.click("Hint: how to make room")
  while tab.count(css(".beckons")) == 1 { tab.click(css(".beckons")) }

  expect shown_prompt(tab).contains("Choose a place for WIN")
}

test "instinct says so when it finds no way to a buried word" {
  set_time_limit(120s)
  tab = page_resumed(until(moves_to(:moon), :flood))
  tab.click("Hint for YOU ARE LIGHT")
  expect tab.has_text(css(".toast"), "Instinct finds no way") and tab.count(css(".spot")) == 0
}

test "a belief whose words were given away is struck out, and has no hint" {
  tab = page_resumed(until(moves_to(:telling), :flood))
  expect tab.texts(css(".ledger dd"))[..2] == ["YOU ARE THE ONE", "MILLIONTH"]
  expect tab.texts(css(".forfeit")) == ["YOU ARE LIGHT"]
  expect tab.is_visible("Hint for NEVER CLOSE") and not tab.is_visible("Hint for YOU ARE LIGHT")
}

test "an amoeba that any swallow or tug would burst is told that it's jammed, and not to refold" {
  tab = page_resumed(Walkthrough { folds: "→↖→↖→↘↗↘↙→↙", answers: [:shove_through] }.moves())
  expect shown_prompt(tab) == "You're jammed: going on would burst you. You can still let go."
  expect not tab.is_visible("Hint: how to make room")
}

test "instinct says that there may be no way to make room, though some word can still move" {
  tab = page_resumed(Walkthrough { folds: "←↗←↗←↙↖↖↙↙→↙→↙", answers: [:deny_them, :nod] }.moves())
  tab.click("Hint: how to make room")
  expect tab.has_text(css(".toast"), "there may be none")
}
