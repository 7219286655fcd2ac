import test_tabs { BrowserTab, css, wait }
import ../helpers {
  drawn_at, page_fed, page_resumed, pose_of, shown_beliefs, shown_membrane, shown_prompt,
  shown_stretch, shown_word_count,
}
import ../rules/helpers as tales {
  all_but_last, early_jam, flood_jam, golden_jam, played, taut_line, until_answered, until_word,
}
import ../rules/walkthroughs { moves_to }

with test_tabs

test "a gold place names what it would make you believe, and does" {
  tab = page_fed([:right, :right, :right, :down_right])
  expect tab.texts(css(".spot.gains")) == ["ONE CUSTOMER ✦✦ +0", "ONE CUSTOMER ✦ +1"]
  tab.hover("Swallow CUSTOMER left")
  expect shown_prompt(tab) == "Stretch 11 of 14. Gain ONE CUSTOMER, THE CUSTOMER."

  tab.click("Swallow CUSTOMER left")
  expect shown_beliefs(tab) == ["ONE CUSTOMER", "THE CUSTOMER"]
  expect tab.has_text(css(".news"), "THE CUSTOMER! It is always right.")
}

test "just the tugs that would burst you are red, and they ask first" {
  tab = page_fed(taut_line + [:down_left])
  tab.click("Pick up TO")
  expect tab.texts(css(".spot.bursts")) == ["BURSTS", "BURSTS", "BURSTS"]
  expect tab.texts(css(".spot:not(.bursts)")) == ["−1"]

  tab.click("Tug TO right")
  expect tab.is_visible("This will burst you") and tab.is_focused("Hold together")
}

test "a place names the belief that it would break" {
  tab = page_fed([:right, :right, :right, :down_left, :left])
  tab.click("Pick up CUSTOMER")
  expect tab.texts(css("[aria-label='Tug CUSTOMER down and right'] .broken")) == ["THE CUSTOMER"]
}

test "the prompt turns red over just the places that would burst you" {
  tab = page_fed(taut_line)
  tab.hover("Swallow TO down and left")
  expect tab.texts(css(".prompt:not(.alarm)")) == ["Stretch 14 of 14."]
  tab.hover("Swallow TO right")
  expect tab.texts(css(".prompt.alarm")) == ["Stretch 15 of 14. This would burst you."]
}

test "a place that keeps the focus after a move forecasts the next one" {
  tab = page_fed([:right, :right, :right, :right])
  tab.press_in("Swallow CUSTOMER right", "enter")
  expect tab.is_focused("Swallow TO right")
  expect tab.texts(css(".prompt.alarm")) == ["Stretch 15 of 14. This would burst you."]
}

fn page_before_last(moves: [Move]) -> BrowserTab { page_resumed(all_but_last(moves)) }

test "a place that would jam you says so, unlike one that would burst you, and doesn't ask" {
  tab = page_before_last(early_jam.moves())
  expect tab.texts("Swallow EVERYTHING right") == ["JAMS +1"]
  expect tab.texts("Swallow EVERYTHING left") == ["+1"]
  for side in ["left", "right"] {
    expect tab.texts("Swallow EVERYTHING down and {side}") == ["BURSTS"]
  }

  promise = "Stretch 15 of 15. This would jam you."
  expect tab.attribute("Swallow EVERYTHING right", "aria-description") == promise
  tab.hover("Swallow EVERYTHING right")
  expect tab.texts(css(".prompt:not(.alarm)")) == ["{promise}"]
  tab.click("Swallow EVERYTHING right")
  expect shown_word_count(tab) == 12 and not tab.is_visible(css("dialog"))
}

test "a place jams you if every answer to the encounter that it brings would burst you" {
  tab = page_before_last(flood_jam.moves())
  expect tab.has_text("Swallow FOREVER down and right", "JAMS")
  expect not tab.has_text("Swallow FOREVER left", "JAMS")
}

test "a gold place that would jam you is still gold" {
  tab = page_before_last(golden_jam.moves())
  expect tab.texts(css(".spot.gains.jams")) == ["JAMS NEVER ENOUGH ✦ +1"]
}

test "on a small phone, a jam's mark fits its place, and is larger than a burst's" {
  set_time_limit(120s)
  tab = page_before_last(each(golden_jam, flood_jam).moves())
  tab.resize(320, 568)
  (mark, place) = (tab.bounding_box(css(".spot .jam")), tab.bounding_box(css(".spot.jams rect")))
  expect mark.height >= 8.0 and mark.height > tab.bounding_box(css(".spot.bursts text")).height
  expect place.x < mark.x and mark.x + mark.width < place.x + place.width
}

// How a player would describe the way from a word to a place beside it.
fn way_between(from: Pose, to: Pose) -> Text {
  side = if to.x < from.x { "left" } else { "right" }
  if to.y == from.y { return side }
  if to.y < from.y { "up and {side}" } else { "down and {side}" }
}

// A sentence such as " Gain YOU WIN.", for the beliefs that are in one list and not in the other.
fn difference(verb: Str, beliefs: [Text], others: [Text]) -> Text {
  phrases = beliefs.filter(phrase => not others.has(phrase))
  if phrases.is_empty() { "" } else { " {verb} {phrases.join(", ")}." }
}

// Presses a place, holds it to what it promised, and takes the move back.
fn expect_promise_kept(tab: BrowserTab, place: Str) {
  promise = tab.attribute(place, "aria-description")
  is_red = tab.attribute(place, "class")?.contains("bursts")
  (membrane, before) = (shown_membrane(tab), shown_beliefs(tab))

  tab.press_in(place, "enter")
  was_warned = tab.is_visible("This will burst you")
  if was_warned {
    expect shown_membrane(tab) == membrane
    tab.press_in("Burst anyway", "enter")
  }

  expect is_red == was_warned and shown_membrane(tab).ends_with("burst") == was_warned
  after = shown_beliefs(tab)
  effect = if was_warned {
    " This would burst you."
  } else {
    difference("Gain", after, before) + difference("Lose", before, after)
  }

  expect promise == "Stretch {shown_stretch(tab)}.{effect}"
  tab.click("Undo")
  wait(3s)
}

test "every swallow and tug has a place, which is where it says and does what it says" {
  set_time_limit(120s)

  // These are a taut coil, one that has given away four words, and one that has given away five.
  moves = each(
    until_word(moves_to(:burst), "CUSTOMER"),
    until_answered(moves_to(:telling), :parliament),
    until_word(moves_to(:telling), "PLEASE"),
  )
  tale = played(Tale(), moves)
  tab = page_resumed(moves)
  tab.set_frame_rate(1)
  newest = tale.coil.end() - 1
  for direction in Direction.all {
    place = "Swallow {sentence.spell(newest + 1)} {direction.label}"
    expect tab.is_visible(place) == tale.allows(:swallow(direction))
    if not tab.is_visible(place) { continue }
    expect way_between(drawn_at(tab, sentence.spell(newest)), pose_of(tab, place))
      == direction.label
    expect_promise_kept(tab, place)
  }

  for word in tale.coil.words() {
    spelling = sentence.spell(word)
    allowed = Direction.all.filter(direction => tale.allows(:tug(word, direction)))
    for direction in allowed {
      tab.press_in("Pick up {spelling}", "enter")
      expect tab.count(css(".spot")) == allowed.size
      place = "Tug {spelling} {direction.label}"
      expect way_between(drawn_at(tab, spelling), pose_of(tab, place)) == direction.label
      expect_promise_kept(tab, place)
    }
  }
}
