import test_tabs { css }
import ../helpers { page_fed, shown_beliefs }

with test_tabs

test "a gold place names what it would make you believe, and does" {
  tab = page_fed([:right, :right, :right, :down_right])
  expect tab.texts(css(".spot.gains")) == ["ONE CUSTOMER ✦✦ +0", "ONE CUSTOMER ✦ +1"]
  tab.hover("Swallow CUSTOMER left")
  expect tab.texts(css(".prompt")) == ["Stretch 11 of 14. Gain ONE CUSTOMER, THE CUSTOMER."]

  tab.click("Swallow CUSTOMER left")
  expect shown_beliefs(tab) == ["ONE CUSTOMER", "THE CUSTOMER"]
  expect tab.has_text(css(".news"), "THE CUSTOMER! It is always right.")
}

test "just the tugs that would burst you are red, and they ask first" {
  tab = page_fed([:right, :right, :right, :right, :right, :down_left])
  tab.click("Pick up TO")
  expect tab.texts(css(".spot.bursts")) == ["BURSTS", "BURSTS", "BURSTS"]
  expect tab.texts(css(".spot:not(.bursts)")) == ["−1"]

  tab.click("Tug TO right")
  expect tab.is_visible("This will burst you") and tab.is_focused("Hold together")
}
