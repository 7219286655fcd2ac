import test_tabs { css, wait }
import ../helpers { drawn_at, page_at_the_toll, page_fed, shown_beliefs, shown_membrane }

with test_tabs

test "the membrane is drawn thinner as it stretches" {
  tab = page_fed([:right, :right, :right])
  expect shown_membrane(tab) == "Stretched 9 of 14: supple"
  expect tab.attribute(css(".membrane"), "stroke-width") == "6"
  expect tab.count(css(".ticks span")) == 14 and tab.count(css(".ticks .used")) == 9
  expect tab.count(css(".taut")) == 0

  tab.click("Swallow MILLIONTH right")
  tab.click("Swallow CUSTOMER right")
  expect shown_membrane(tab) == "Stretched 13 of 14: a soap film"
  expect tab.attribute(css(".taut .membrane"), "stroke-width") == "2"
}

test "the thread joins the words in order, and each belief is drawn between its own words" {
  tab = page_at_the_toll()
  wait(2s)
  in_order = "YOU ARE THE ONE MILLIONTH CUSTOMER TO WIN".split(' ')
    .list()
    .map(word => drawn_at(tab, word).point())
  expect tab.attribute(css(".thread.wide"), "points") == in_order.join(" ")

  expect shown_beliefs(tab) == ["THE CUSTOMER", "TO YOU", "YOU WIN"]
  expect tab.count(css("[data-belief]")) == 3 and tab.count(css(".word.believed")) == 5
  (you, win) = (drawn_at(tab, "YOU"), drawn_at(tab, "WIN"))
  expect tab.attribute(css("[data-belief='YOU WIN']"), "points") == "{you.point()} {win.point()}"
  expect win.x < you.x and win.y > you.y and you.distance(win) < you.distance(drawn_at(tab, "ARE"))
}
