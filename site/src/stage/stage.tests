import test_tabs { BrowserTab, css }
import ../helpers { offer, page_fed, page_resumed }
import ../rules/ending { Ending }
import ../rules/helpers as tales { moth_biter, to_the_toll, until }
import ../rules/walkthroughs { moves_to }
import ./neon

with test_tabs

const lit_tube = ".sign > g:not(.eaten, .distant) .core"

fn shown_water(tab: BrowserTab) -> Text { tab.attribute(css(".flood"), "style") else "" }

test "the next word lights up only once the rotifers have been answered" {
  tab = page_fed(to_the_toll)
  expect tab.count(css(lit_tube)) == 0 and tab.count(css(".rotifers.speaking")) == 1

  tab.click(offer("Shove through the wheels"))
  expect tab.attribute(css(lit_tube), "d") == neon.on_sign[sentence.words_of("NOTHING")[0]]
  expect tab.count(css(".speaking")) == 0
}

test "friends and foes look it, and strangers look as they did" {
  looks = [".rotifers .heart", ".rotifers .bolt", ".moth .heart", ".moth .bolt"]
  (moves, expected) = each(
    (moves_to(:let_go), [0, 0, 0, 0]),
    (moth_biter.moves(), [1, 0, 0, 1]),
    (until(moves_to(:lamp), :flood), [0, 1, 1, 0]),
  )
  tab = page_resumed(moves)
  expect looks.map(look => tab.count(css(look))) == expected
}

test "the water creeps up, floods the window, and drains" {
  set_time_limit(120s)
  expect shown_water(page_resumed(until(moves_to(:sea), :toll))).contains("(753px)")

  tab = page_resumed(until(moves_to(:sea), :flood))
  expect shown_water(tab).contains("(365px)")
  tab.click(offer("Hold on, believing nothing"))
  expect shown_water(tab).contains("(785px)")
}

test "the flood is a wave with the cup at its head, clear of the coil, until it's answered" {
  set_time_limit(120s)
  tab = page_resumed(until(moves_to(each(Ending.sea, Ending.lamp, Ending.regulars)), :flood))
  (width, height) = each((1400, 850), (390, 800))
  tab.resize(width, height)

  // The wave heaves, so these are all measured at one moment.
  [picture, cup, swell, skin] = tab.bounding_boxes(css(".stage, .breaker .cup, .swell, .membrane"))
    else panic("a part is missing")
  expect tab.count(css(".cup")) == 1 and cup.y >= picture.y
  expect cup.y < swell.y < cup.y + cup.height
  expect cup.y + cup.height < skin.y

  tab.click(offer("Let go, with dignity"))
  expect tab.count(css(".breaking, .breaker")) == 0 and tab.count(css(".cup")) == 1
}
