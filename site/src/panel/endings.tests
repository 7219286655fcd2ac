import test_tabs { BrowserTab, css, wait }
import ../helpers {
  card, drawn_at, offer, page_after, page_fed, page_resumed, shown_beliefs, shown_prompt,
  shown_standings,
}
import ../rules/helpers as tales { denier, first_meeting, flood_jam, until, until_word }
import ../rules/walkthroughs { moves_to }

with test_tabs

test "every ending can be played to on the page, with all thirty words accounted for" {
  set_time_limit(120s)
  outcome = each(Ending.all)
  tab = page_after(moves_to(outcome))
  if outcome == :burst { tab.click("Burst anyway") }

  expect tab.texts(css(".finale .book")) == ["An ending · {outcome.title}"]
  expect tab.count(css(".spot, .offer, .word[role=button]")) == 0
  counts = tab.texts(css(".ledger dt")).filter_map(line => line.cut_last(' ').1?.to_int())
  expect counts.sum() == 30

  expect tab.texts(css(".finale h2")) == ["“{epilogues.faith(outcome)}”"]
  tab.click("Endings")
  expect tab.texts(css(".found dt")) == ["{outcome.title}"]
}

test "letting go is open at every step, and dividing whenever HALF EVERYTHING is held" {
  set_time_limit(120s)
  moves = moves_to(each(Ending.telling, Ending.divided))
  for count in 1..moves.size {
    tab = page_resumed(moves[..count])
    var exits: List<Text> = ["Let go, with dignity"]
    if shown_beliefs(tab).has("HALF EVERYTHING") { exits.push("Divide in two") }
    expect tab.texts(css(".exits :enabled strong")) == exits
    tab.close()
  }
}

test "Divide in two has a card from when EVERYTHING is swallowed, closed and with no Hint" {
  tab = page_resumed(until_word(denier.moves(), "THAN"))
  expect tab.texts(css(".exits strong")) == ["Let go, with dignity"]

  tab.click("Swallow EVERYTHING down and right")
  expect tab.texts(css(".exits strong")) == ["Let go, with dignity", "Divide in two"]
  expect tab.is_disabled(card("Divide in two")) and tab.count(css(".exits .hint")) == 0
  expect tab.texts(css(".exits .belief")) == ["··· EVERYTHING"]
  expect tab.texts(css(".exits small")) == ["An ending", "An ending"]
}

test "with no ending found, each is untold, and has a clue" {
  tab = page_resumed(until_word(denier.moves(), "EVERYTHING"))
  tab.click("Endings")
  expect tab.texts(css(".gallery dt")) == List.filled(10, "Untold")
  expect tab.texts(css(".gallery dd"))[7..]
    == ["Believe in halves.", "Let go, whenever you like.", "Ignore a warning."]
}

test "dividing names its belief, says that it's an ending, and can be put off" {
  tab = page_resumed(until_word(moves_to(:divided), "HALF"))
  tab.click("Swallow PRICE up and left")
  expect tab.texts(css(".exits .held")) == ["HALF EVERYTHING"]
  tab.hover(offer("Divide in two"))
  expect shown_prompt(tab) == "This would end the tale."

  tab.click(offer("Divide in two"))
  expect tab.texts(css(".ledger dt"))[..2] == ["In the elder half: 10", "In the younger half: 10"]
}

test "dividing draws two creatures, and lists what each one knows" {
  tab = page_after(moves_to(:divided))
  wait(2s)
  expect tab.count(css(".membrane")) == 2
  expect tab.texts(css(".ledger dt"))
    == ["In the elder half: 10", "In the younger half: 9", "Still on the sign: 11"]
  expect drawn_at(tab, "LESS").x < 500.0 < drawn_at(tab, "THAN").x
  expect not shown_beliefs(tab).has("WIN EVERYTHING")

  tab.click("Undo")
  wait(2s)
  expect tab.count(css(".membrane")) == 1 and shown_beliefs(tab).has("WIN EVERYTHING")
}

test "an ending counts once, and outlives its amoeba" {
  tab = page_fed([:right])
  tab.click(offer("Let go, with dignity"))
  tab.click("Be another amoeba")
  tab.click("Forget it")
  expect tab.is_disabled("Undo")

  tab.click("Swallow YOU")
  tab.click(offer("Let go, with dignity"))
  expect tab.is_visible("1 of 10 endings found")
  tab.click("Endings")
  expect tab.texts(css(".found dt")) == ["The Setting Down"]
}

test "on a phone held sideways, Endings opens at its count, with the endings found under it" {
  set_time_limit(120s)
  tab = page_resumed([])
  tab.store(:local, "endings", `["full_stop","telling"]`)
  tab.resize(844, 390)
  tab.click("Endings")
  expect tab.texts(css("dialog h2, .found dt"))
    == ["2 of 10 endings found", "The Full Stop", "The Telling"]

  frame = tab.bounding_box(css("dialog"))
  for part in tab.bounding_boxes(css("dialog h2, .found")) {
    expect frame.y <= part.y and part.y + part.height <= frame.y + frame.height
  }
}

test "words that are let go lie on the sill in reading order" {
  tab = page_after(moves_to(:let_go))
  wait(3s)
  (you, win) = (drawn_at(tab, "YOU"), drawn_at(tab, "WIN"))
  expect you.x < drawn_at(tab, "ARE").x < win.x and you.y == win.y
  expect win.y < drawn_at(tab, "NOTHING").y
}

test "an ending has no passage on a creature that was met and never answered" {
  tab = page_resumed(first_meeting.moves())
  tab.click(offer("Let go, with dignity"))
  expect tab.count(css(".finale")) == 1 and tab.count(css(".farewell")) == 0

  tab.click("Undo")
  tab.click(offer("Shove through the wheels"))
  tab.click(offer("Let go, with dignity"))
  expect tab.count(css(".farewell")) == 1
  expect tab.has_text(css(".farewell"), "The rotifers have never made up their minds.")
}

test "an ending has a passage on each creature that was answered, by its standing" {
  (outcome, rotifers, moth) = each(
    (Ending.telling, "In the gutter they keep its day.", "The moth revises her prophecies."),
    (Ending.divided, "The rotifers do not forgive.", "The moth has a limp"),
    (Ending.ring, "In the gutter they keep its day.", "The moth, when asked,"),
    (Ending.moon, "The rotifers have never made up", "The moth never mentions the weight."),
  )
  passages = page_resumed(moves_to(outcome)).texts(css(".farewell"))
  expect passages.size == 2 and passages[0].starts_with(rotifers) and passages[1].starts_with(moth)
}

test "The Full Stop doesn't speak of thirty words when five were given away" {
  tab = page_resumed(until(moves_to(:telling), :corner))
  tab.click(offer("Come to a full stop"))
  expect shown_standings(tab) == ["Rotifers: friends at 5", "Moth: a friend at 4"]
  expect tab.count(css(".farewell[data-standing=friend]")) == 2
  expect tab.has_text(css(".finale"), "the words that it has not given away")
  expect not tab.has_text(css(".finale"), "thirty")

  tab.click("Be another amoeba")
  tab.click("Forget it")
  expect shown_standings(tab).is_empty()
}

fn beliefs_by_half(tab: BrowserTab) -> List<List<Text>> {
  expect tab.texts(css(".half h3")) == ["Elder half:", "Younger half:"]
  [1, 2].map(half => tab.texts(css(".half:nth-of-type({half}) li")))
}

test "after dividing, each belief is listed under the half that holds it" {
  tab = page_resumed(moves_to(:divided))
  expect beliefs_by_half(tab) == [["ONE CUSTOMER", "YOU WIN"], ["NEVER ENOUGH", "HALF EVERYTHING"]]
}

test "a half that believes nothing says so" {
  tab = page_resumed(flood_jam.moves())
  expect tab.count(css(".half")) == 0
  tab.click(offer("Divide in two"))
  expect beliefs_by_half(tab) == [["ONE CUSTOMER", "THE NOTHING", "WE WIN"], []]
  expect tab.texts(css(".half:nth-of-type(2) p")) == ["None."]
}
