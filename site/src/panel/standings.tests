import test_tabs { BrowserTab, css, open_tab }
import ../helpers {
  card, make_move, offer, page_resumed, shown_beliefs, shown_prompt, shown_standings, shown_stretch,
}
import ../rules/helpers as tales {
  complainer, first_meeting, moth_biter, speaker_eater, toaster, until, until_word,
}
import ../rules/walkthroughs { Walkthrough, moves_to }

with test_tabs

test "a toast makes friends, in every tab and after a reload, until it's undone" {
  (tab, other) = (page_resumed(first_meeting.moves()), open_tab("/"))
  expect shown_standings(tab) == ["Rotifers: strangers at 0"]

  tab.click(offer("Propose their health"))
  tab.reload()
  for either in [tab, other] { expect shown_standings(either) == ["Rotifers: friends at 2"] }
  expect shown_stretch(tab).ends_with(" of 17")

  tab.click("Undo")
  for either in [tab, other] {
    expect shown_standings(either) == ["Rotifers: strangers at 0"]
  }
}

test "a standing is shown from the first word of its creature's first encounter" {
  moves = moves_to(:divided)
  expect shown_standings(page_resumed(until_word(moves, "TO"))).is_empty()
  expect shown_standings(page_resumed(until_word(moves, "EVERYTHING")))
    == ["Rotifers: strangers at 1"]
  expect shown_standings(page_resumed(until(moves, :prophecy)))
    == ["Rotifers: strangers at 1", "Moth: a stranger at 0"]
  expect shown_standings(page_resumed(moves)) == ["Rotifers: foes at −2", "Moth: a foe at −3"]
}

test "parting the words that made a friend doesn't unmake one" {
  tab = page_resumed(first_meeting.moves() + [:choose(:toast_them)])
  expect tab.has_text(css(".beliefs"), "TO YOU")
  tab.click("Pick up TO")
  tab.click("Tug TO left")
  expect tab.has_text(css(".news"), "Lapsed: TO YOU")
  expect shown_standings(tab) == ["Rotifers: friends at 2"]
}

test "a new amoeba has met nobody, and inherits no regard" {
  tab = page_resumed(moves_to(:telling))
  expect shown_standings(tab) == ["Rotifers: friends at 5", "Moth: a friend at 4"]
  tab.click("Be another amoeba")
  tab.click("Forget it")
  expect shown_standings(tab).is_empty()

  for i, move in first_meeting.moves() { make_move(tab, move, i) }
  expect shown_standings(tab) == ["Rotifers: strangers at 0"]
}

// What each answer's card says of regard, in the cards' order.
fn impressions(tab: BrowserTab) -> List<Text> {
  List.filled_by(
    tab.count(css(".answers .offer")),
    i => tab.texts(css(".answers .offer:nth-child({i + 1}) .impression")).join(""),
  )
}

test "each card, open or closed, shows its change to a stranger's regard and any new standing" {
  expect impressions(page_resumed(first_meeting.moves()))
    == ["Rotifers +1", "Rotifers +2, makes them friends", "", "Rotifers −1", ""]
  expect impressions(page_resumed(until(moves_to(:divided), :prophecy))) == [
    "Moth +1",
    "Moth +2, makes her a friend",
    "Moth +2, makes her a friend",
    "Moth −3, makes her a foe",
    "",
  ]
}

test "a card's new standing counts the earlier answer, and is left out if it's the same" {
  // The rotifers are at 1 and then at 2, and the moth is at 2.
  expect impressions(page_resumed(until(moves_to(:divided), :parliament))) == [
    "Rotifers +3, makes them friends",
    "Rotifers +2, makes them friends",
    "Rotifers −3, makes them foes",
    "",
  ]
  expect impressions(page_resumed(until(moves_to(:telling), :parliament)))
    == ["Rotifers +3", "Rotifers +2", "Rotifers −3, makes them strangers", ""]
  expect impressions(page_resumed(until(moves_to(:lamp), :despair)))
    == ["Moth +1", "Moth +2", "Moth +2", "Moth +3", ""]
}

fn closed_card(tab: BrowserTab, label: Str) -> Text {
  expect tab.is_disabled(card(label))
  tab.texts(card(label))[0]
}

test "at the flood, friends will moor you, and a stranger won't shelter you" {
  tab = page_resumed(toaster.moves())
  expect shown_standings(tab) == ["Rotifers: friends at 2", "Moth: a stranger at 1"]
  expect closed_card(tab, "Shelter under her wings").contains("The moth isn't a friend.")
  expect tab.count(css(".objection")) == 1 and shown_stretch(tab) == "21 of 23"

  tab.click(offer("Let the rotifers moor you"))
  expect shown_stretch(tab) == "21 of 22"
  expect tab.has_text(css(".scene"), "it rides at anchor")
}

test "a friendly moth will shelter you, and strangers won't moor you" {
  tab = page_resumed(until(complainer(), :flood))
  expect closed_card(tab, "Let the rotifers moor you").contains("The rotifers aren't friends.")
  expect shown_stretch(tab).ends_with(" of 24")

  tab.click(offer("Shelter under her wings"))
  expect shown_stretch(tab).ends_with(" of 23") and tab.has_text(css(".scene"), "two wings of dust")
}

test "foes won't link arms, whatever you believe, though strangers will" {
  tab = page_resumed(speaker_eater.moves())
  expect shown_standings(tab)[0] == "Rotifers: foes at −2" and shown_beliefs(tab).has("WE WIN")
  expect closed_card(tab, "Link arms with the gutter")
    .contains("The rotifers are foes, and refuse you.")

  way = Walkthrough { ..speaker_eater, answers: [:toast_them, :nod, :eat_the_speaker, :tiptoe] }
  other = page_resumed(way.moves(), browser: "other")
  expect shown_standings(other)[0] == "Rotifers: strangers at −1"
  expect other.is_enabled(card("Link arms with the gutter"))
}

test "a card that a foe has closed has no hint, though its belief isn't held" {
  tab = page_resumed(until(moves_to(:lamp), :flood))
  expect shown_standings(tab)[0] == "Rotifers: foes at −4" and not shown_beliefs(tab).has("WE WIN")
  expect not tab.is_visible("Hint for WE WIN") and tab.is_visible("Hint for LOVED FOREVER")
  expect page_resumed(toaster.moves()).is_visible("Hint for WE WIN")
}

test "a refused answer is no way out of a jam, and a friend's help is warned of like any other" {
  tab = page_resumed(moth_biter.moves())
  expect shown_standings(tab) == ["Rotifers: friends at 3", "Moth: a foe at −3"]
  expect tab.count(css(".spot.gains.jams[aria-label='Swallow FOREVER down and right']")) == 1

  tab.click("Swallow FOREVER down and right")
  expect shown_stretch(tab) == "20 of 20"
  expect shown_prompt(tab).contains("You're jammed") and shown_beliefs(tab).has("LOVED FOREVER")
  expect closed_card(tab, "Wait to be rescued").contains("The moth is a foe, and refuses you.")
  expect tab.has_text(card("Let the rotifers moor you"), "This would burst you")
  tab.click(offer("Let the rotifers moor you"))
  expect tab.is_visible("That would stretch the membrane to 20, when it could bear only 19.")
}

test "with both friends and LOVED AGAIN, you can stay, and find The Regulars" {
  moves = moves_to(:regulars)
  before = page_resumed(until_word(moves, "COME"), browser: "before")
  expect before.texts(css(".omen .belief")).has("LOVED ···")
  expect before.texts(css(".omen .friends")) == ["Friends who'd help: the rotifers and the moth."]

  tab = page_resumed(until(moves, :corner))
  expect shown_stretch(tab) == "22 of 23" and shown_beliefs(tab).has("LOVED AGAIN")
  expect shown_standings(tab) == ["Rotifers: friends at 2", "Moth: a friend at 4"]
  tab.click(offer("Stay with your friends"))
  expect tab.texts(css(".finale .book")) == ["An ending · The Regulars"]
  expect tab.is_visible("1 of 10 endings found") and tab.count(css(".props .tavern")) == 1
}

test "with one friend you can't stay, and the omen doesn't urge it" {
  before = page_resumed(until_word(complainer(), "COME"), browser: "before")
  expect before.texts(css(".omen .belief")) == ["YOU ···", "LIGHT ···", "COME CLOSE"]
  expect before.count(css(".omen .friends")) == 0

  tab = page_resumed(until(complainer(), :corner))
  expect shown_standings(tab)[0] == "Rotifers: strangers at 0"
    and shown_beliefs(tab).has("LOVED AGAIN")
  expect closed_card(tab, "Stay with your friends").contains("The rotifers aren't friends.")
  expect not tab.has_text(card("Stay with your friends"), "moth")
}
