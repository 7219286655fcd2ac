// What one tab makes of another's play, whether it's listening, frozen or away until Back.
import json
import test_tabs { BrowserTab, css, open_tab }
import ../helpers {
  errands, move_to_chromium, page_after, page_fed, shown_membrane, shown_recital, shown_stretch,
  shown_word_count,
}
import ../rules/helpers as tales { fed, to_the_toll }

with test_tabs

// Chromium's Back brings a page back without reloading it.
fn go_elsewhere(tab: BrowserTab) {
  move_to_chromium(tab)
  tab.visit("/elsewhere")
}

test "two tabs share Undo's steps, until Start over clears them" {
  set_time_limit(120s)
  first = page_fed([:right, :right])
  second = open_tab("/")
  second.click("Undo")
  for either in [first, second] { expect shown_recital(either) == "YOU ARE" }
  first.click("Undo")
  for either in [first, second] { expect shown_recital(either) == "YOU" }

  first.click("Start over")
  first.click("Forget it")
  first.reload()
  for either in [first, second] { expect either.is_disabled("Undo") }
}

test "starting over is saved, and clears the news in every tab" {
  tab = page_fed(to_the_toll)
  other = open_tab("/")
  other.click("Pick up WIN")
  other.click("Tug WIN down and right")
  expect other.has_text(css(".vitals"), "Lapsed: YOU WIN.")

  other.click("Start over")
  other.click("Forget it")
  for either in [tab, other] {
    expect either.is_visible("Swallow YOU") and either.is_disabled("Undo")
    expect not either.has_text(css(".vitals"), "YOU WIN")
  }
}

test "what waits for Redo isn't saved or shared, and goes when another tab changes the tale" {
  first = page_fed([:right, :right])
  first.click("Undo")
  first.reload()
  expect shown_word_count(first) == 2 and first.is_disabled("Redo")

  first.click("Undo")
  second = open_tab("/")
  expect first.is_enabled("Redo") and second.is_disabled("Redo")
  second.click("Swallow ARE left")
  expect shown_recital(first) == "YOU ARE" and first.is_disabled("Redo")
  expect first.stored(:local, "tale") == json.encode(fed([:left]))
}

test "a frozen tab that hears only the last of another's changes has nothing to put back" {
  tab = page_fed([:right, :up_left])
  tab.click("Undo")
  expect tab.is_enabled("Redo")

  // The other tab's saves are copied over from a second browser. A nearly full one has no steps.
  keys: List<Text> = each(["tale", "steps"], ["tale"])
  (other, errand) = (page_fed([:right], browser: "other"), each(errands()))
  for i, control in errand {
    other.click(control)
    for key in keys {
      tab.store(:local, key, other.stored(:local, key), is_heard: i == errand.size - 1)
    }
  }

  expect tab.is_disabled("Redo")
}

test "after Back, Redo doesn't bring in a tale that another tab has started over from" {
  set_time_limit(120s)
  first = page_fed([:right, :up_left])
  for _ in 0..3 { first.click("Undo") }
  go_elsewhere(first)
  second = page_fed([:left, :left])
  for control in ["Start over", "Forget it"] { second.click(control) }

  first.back()
  expect first.is_disabled("Redo")
  first.press("ctrl+shift+z")
  for either in [first, second] { expect shown_word_count(either) == 0 }
}

test "after Back, Redo is left to the tab that has since made a move and undone it" {
  set_time_limit(120s)
  first = page_fed([:right, :up_left])
  first.click("Undo")
  go_elsewhere(first)
  second = open_tab("/")
  for control in ["Swallow THE right", "Undo"] { second.click(control) }

  first.back()
  expect shown_stretch(first) == "5 of 14" and first.is_disabled("Redo")
  second.click("Redo")
  expect second.stored(:local, "tale") == json.encode(fed([:right, :right]))
}

test "whatever another tab plays while this one is away, Back leaves Redo nothing to put back" {
  set_time_limit(120s)
  first = page_after([:swallow(:right), :swallow(:right), :swallow(:up_left)])
  first.click("Undo")
  go_elsewhere(first)
  second = open_tab("/")
  second.set_frame_rate(1)
  for control in each(errands()) { second.click(control) }
  (shown, steps) = (second.screen(), second.stored(:local, "steps"))

  first.back()
  expect first.is_disabled("Redo") and shown_membrane(first) == shown_membrane(second)
  first.press("ctrl+shift+z")
  expect second.stored(:local, "steps") == steps and second.screen() == shown
}

test "Back forgets what's waiting even if nobody has played, but no move, saved or not" {
  set_time_limit(120s)
  tab = page_fed([:right])
  tab.set_storage_full(each(false, true))
  for control in ["Swallow THE right", "Swallow ONE right", "Undo"] { tab.click(control) }
  tab.hide()
  tab.show()
  expect tab.is_enabled("Redo")

  go_elsewhere(tab)
  tab.back()
  expect shown_recital(tab) == "YOU ARE THE" and tab.is_disabled("Redo")
  tab.click("Undo")
  tab.click("Redo")
  expect shown_recital(tab) == "YOU ARE THE"
}
