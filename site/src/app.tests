import test_tabs { css, open_tab }

with test_tabs

test "a place that would burst you says so, and asks before it does" {
  tab = open_tab("/")
  tab.click("Swallow YOU")
  for word in ["ARE", "THE", "ONE", "MILLIONTH", "CUSTOMER"] { tab.click("Swallow {word} right") }
  expect tab.texts(css(".spot")) == ["BURSTS", "BURSTS", "+1", "+1", "BURSTS"]

  tab.click("Swallow TO right")
  expect tab.is_visible("That would stretch the membrane to 15, when it could bear only 14.")
  tab.click("Hold together")
  expect tab.count(css(".word")) == 6

  tab.click("Swallow TO right")
  tab.click("Burst anyway")
  expect tab.count(css(".spot")) == 0
}
