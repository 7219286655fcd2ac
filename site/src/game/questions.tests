// The warning before a burst, the question before starting over, and when a yes has lapsed.
import test_tabs { BrowserTab, css, open_tab }
import ../helpers {
  errands, make_move, offer, page_fed, shown_membrane, shown_recital, shown_stretch,
  shown_word_count,
}
import ../rules/helpers as tales { almsgiver, taut_line }

with test_tabs

fn page_with_a_burst_undone() -> BrowserTab {
  tab = page_fed(taut_line)
  for control in ["Swallow TO right", "Burst anyway", "Undo"] { tab.click(control) }
  tab
}

test "one yes is good for one burst" {
  tab = page_fed(taut_line)
  tab.click("Swallow TO right")
  tab.click("Burst anyway")
  expect shown_membrane(tab) == "Stretched 15 of 14: burst"

  tab.click("Undo")
  tab.press_in("Swallow TO right", each("enter", "space"))
  expect tab.is_visible("This will burst you")
  tab.click("Hold together")
  expect shown_membrane(tab) == "Stretched 13 of 14: a soap film"
}

test "Redo warns before it puts back a burst, and a no leaves that waiting" {
  tab = page_with_a_burst_undone()
  tab.press("ctrl+shift+z")
  expect tab.is_visible("That would stretch the membrane to 15, when it could bear only 14.")
  tab.click("Hold together")
  expect shown_membrane(tab) == "Stretched 13 of 14: a soap film"

  tab.click("Redo")
  tab.click("Burst anyway")
  expect shown_membrane(tab) == "Stretched 15 of 14: burst" and tab.is_disabled("Redo")
}

test "a yes to a move's or Redo's warning doesn't burst a tale that another tab has changed" {
  control = each("Swallow TO right", "Redo")
  tab = if control == "Redo" { page_with_a_burst_undone() } else { page_fed(taut_line) }
  other = open_tab("/")
  tab.click(control)
  other.click("Swallow TO down and left")
  tab.click("Burst anyway")
  for either in [tab, other] {
    expect shown_membrane(either) == "Stretched 14 of 14: a rumor"
  }

  tab.click("Undo")
  expect shown_membrane(tab) == "Stretched 13 of 14: a soap film"
}

test "if another tab plays and undoes it, a yes to a move stands, and a yes to Redo lapses" {
  (first, second) = (page_fed(taut_line), open_tab("/"))
  first.click("Swallow TO right")
  for control in ["Swallow TO down and left", "Undo"] { second.click(control) }
  first.click("Burst anyway")
  for either in [first, second] { expect shown_membrane(either) == "Stretched 15 of 14: burst" }

  for control in ["Undo", "Redo"] { first.click(control) }
  for control in ["Swallow TO down and left", "Undo"] { second.click(control) }
  first.click("Burst anyway")
  for either in [first, second] { expect shown_stretch(either) == "13 of 14" }
  expect first.is_disabled("Redo") and second.is_enabled("Redo")
}

test "starting over in the middle asks first" {
  tab = page_fed([:right])
  tab.click("Start over")
  tab.click("Keep going")
  expect shown_word_count(tab) == 2

  tab.click("Start over")
  tab.click("Forget it")
  expect shown_word_count(tab) == 0
}

test "a tale that has ended is forgotten only on a yes, and a no keeps its steps" {
  tab = page_fed([:right])
  for control in [offer("Let go, with dignity"), "Start over", "Keep going"] { tab.click(control) }
  expect tab.texts(css(".finale .book")) == ["An ending · The Setting Down"]
  tab.click("Undo")
  expect shown_word_count(tab) == 2 and shown_stretch(tab) == "5 of 14"

  tab.click("Redo")
  (shown, steps) = (tab.screen(), tab.stored(:local, "steps"))
  for control in ["Be another amoeba", "Keep going"] { tab.click(control) }
  expect tab.screen() == shown and tab.stored(:local, "steps") == steps

  for control in ["Be another amoeba", "Forget it"] { tab.click(control) }
  expect shown_word_count(tab) == 0 and tab.is_disabled("Undo") and tab.is_disabled("Redo")
  tab.click("Endings")
  expect tab.texts(css("dialog h2")) == ["1 of 10 endings found"]
}

test "Start over is disabled for an empty amoeba, and counts just the words inside it" {
  set_time_limit(120s)
  tab = open_tab("/")
  expect tab.is_disabled("Start over")
  for control in ["Swallow YOU", "Start over"] { tab.click(control) }
  rest = "will be forgotten. The endings that you've found won't be."
  expect tab.is_visible("This amoeba and its 1 word {rest}")

  tab.click("Keep going")
  life = almsgiver.moves() + [:choose(:give_alms)]
  for i in 1..life.size { make_move(tab, life[i], shown_word_count(tab)) }
  tab.click("Start over")
  expect tab.is_visible("This amoeba and its 13 words {rest}")
}

test "a yes to starting over doesn't erase what another tab has since played" {
  tab = page_fed([])
  other = open_tab("/")
  tab.click("Start over")
  other.click("Swallow ARE right")
  tab.click("Forget it")
  for either in [tab, other] { expect shown_recital(either) == "YOU ARE" }
}

test "a yes about an ended tale doesn't erase the ending that another tab has since tried" {
  tab = page_fed([])
  other = open_tab("/")
  tab.click(offer("Let go, with dignity"))
  tab.click(each("Start over", "Be another amoeba"))
  for control in ["Undo", "Swallow ARE right", offer("Let go, with dignity")] {
    other.click(control)
  }

  tab.click("Forget it")
  for either in [tab, other] {
    expect either.count(css(".finale")) == 1 and shown_word_count(either) == 2
  }
}

test "whatever another tab plays while Start over is asking, a yes forgets nothing" {
  tab = page_fed([:right])
  other = open_tab("/")
  tab.click("Start over")
  for control in each(errands()) { other.click(control) }
  (shown, steps) = (other.screen(), other.stored(:local, "steps"))
  tab.click("Forget it")
  expect other.stored(:local, "steps") == steps and other.screen() == shown
}
