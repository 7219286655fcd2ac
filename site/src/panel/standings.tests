import test_tabs { BrowserTab, css, open_tab }
import ../helpers { make_move, offer, page_resumed, shown_membrane, shown_standings }
import ../rules/helpers as tales { first_meeting }
import ../rules/walkthroughs { moves_to }

with test_tabs

test "a toast makes friends, in every tab and after a reload, until it's undone" {
  (tab, other) = (page_resumed(first_meeting.moves()), open_tab("/"))
  expect shown_standings(tab) == ["Rotifers: strangers at 0"]

  tab.click(offer("Propose their health"))
  tab.reload()
  for either in [tab, other] { expect shown_standings(either) == ["Rotifers: friends at 2"] }
  expect shown_membrane(tab).contains(" of 17:")

  tab.click("Undo")
  for either in [tab, other] {
    expect shown_standings(either) == ["Rotifers: strangers at 0"]
  }
}

test "a standing is shown from the first word of its creature's first encounter" {
  moves = moves_to(:divided)
  expect shown_standings(page_resumed(moves[..7])).is_empty()
  expect shown_standings(page_resumed(moves[..13])) == ["Rotifers: strangers at 1"]
  expect shown_standings(page_resumed(moves[..14]))
    == ["Rotifers: strangers at 1", "Moth: a stranger at 0"]
  expect shown_standings(page_resumed(moves)) == ["Rotifers: foes at −2", "Moth: a foe at −3"]
}

test "parting the words that made a friend doesn't unmake one" {
  tab = page_resumed(first_meeting.moves() + [:choose(:toast_them)])
  expect tab.has_text(css(".beliefs"), "TO YOU")
  tab.click("Pick up TO")
  tab.click("Tug TO left")
  expect tab.has_text(css(".news"), "Lapsed: TO YOU")
  expect shown_standings(tab) == ["Rotifers: friends at 2"]
}

test "a new amoeba has met nobody, and inherits no regard" {
  tab = page_resumed(moves_to(:telling))
  expect shown_standings(tab) == ["Rotifers: friends at 5", "Moth: a friend at 4"]
  tab.click("Be another amoeba")
  expect shown_standings(tab).is_empty()

  for i, move in first_meeting.moves() { make_move(tab, move, i) }
  expect shown_standings(tab) == ["Rotifers: strangers at 0"]
}

// What each answer's card says of regard, in the cards' order.
fn impressions(tab: BrowserTab) -> List<Text> {
  List.filled_by(
    tab.count(css(".answers .offer")),
    i => tab.texts(css(".answers .offer:nth-child({i + 1}) .impression")).join(""),
  )
}

test "each card, open or closed, shows its change to a stranger's regard and any new standing" {
  expect impressions(page_resumed(first_meeting.moves()))
    == ["Rotifers +1", "Rotifers +2, makes them friends", "", "Rotifers −1", ""]
  expect impressions(page_resumed(moves_to(:divided)[..14])) == [
    "Moth +1",
    "Moth +2, makes her a friend",
    "Moth +2, makes her a friend",
    "Moth −3, makes her a foe",
    "",
  ]
}

test "a card's new standing counts the earlier answer, and is left out if it's the same" {
  // The rotifers are at 1 and then at 2, and the moth is at 2.
  expect impressions(page_resumed(moves_to(:divided)[..19])) == [
    "Rotifers +3, makes them friends",
    "Rotifers +2, makes them friends",
    "Rotifers −3, makes them foes",
    "",
  ]
  expect impressions(page_resumed(moves_to(:telling)[..19]))
    == ["Rotifers +3", "Rotifers +2", "Rotifers −3, makes them strangers", ""]
  expect impressions(page_resumed(moves_to(:lamp)[..26]))
    == ["Moth +1", "Moth +2", "Moth +2", "Moth +3", ""]
}
