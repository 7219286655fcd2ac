import test_tabs { BrowserTab, css }
import ../helpers { offer, page_at_the_toll, page_resumed }
import ../rules/walkthroughs { moves_to }
import ./neon

with test_tabs

const lit_tube = ".sign > g:not(.eaten, .distant) .core"

fn shown_water(tab: BrowserTab) -> Text { tab.attribute(css(".flood"), "style") else "" }

test "the next word lights up only once the rotifers have been answered" {
  tab = page_at_the_toll()
  expect tab.count(css(lit_tube)) == 0 and tab.count(css(".rotifers.speaking")) == 1

  tab.click(offer("Shove through the wheels"))
  expect tab.attribute(css(lit_tube), "d") == neon.on_sign[sentence.words_of("NOTHING")[0]]
  expect tab.count(css(".speaking")) == 0
}

test "the water creeps up, floods the window, and drains" {
  set_time_limit(120s)
  expect shown_water(page_resumed(moves_to(:sea)[..8])).contains("(753px)")

  tab = page_resumed(moves_to(:sea)[..31])
  expect shown_water(tab).contains("(365px)")
  tab.click(offer("Hold on, believing nothing"))
  expect shown_water(tab).contains("(785px)")
}
