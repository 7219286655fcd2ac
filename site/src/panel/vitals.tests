import test_tabs { BrowserTab, css, open_tab, wait }
import ../helpers { offer, page_fed, shown_membrane, shown_prompt }
import ../rules/helpers as tales { taut_line, to_the_toll }

with test_tabs

test "pointing at a belief in the strip shows its creed" {
  tab = page_fed(to_the_toll)
  expect not tab.is_visible("It is always right.")
  tab.hover(css(".beliefs li", text: "THE CUSTOMER"))
  wait(1s)
  expect tab.is_visible("It is always right.")
}

fn membrane_width(tab: BrowserTab) -> Text? { tab.attribute(css(".membrane"), "stroke-width") }

test "the gauge and the membrane are taut together, and both at ease after letting go" {
  empty = open_tab("/", browser: "empty")
  expect shown_membrane(empty) == "Stretched 0 of 14: plump" and membrane_width(empty) == "9"

  tab = page_fed(taut_line)
  expect tab.count(css(".gauge.taut .ticks")) == 1 and tab.count(css(".taut .membrane")) == 1

  tab.click(offer("Let go, with dignity"))
  expect shown_membrane(tab) == "At ease." and tab.count(css(".ticks, .taut")) == 0
  expect membrane_width(tab) == "9" and shown_prompt(tab) == "The tale is told."
}
