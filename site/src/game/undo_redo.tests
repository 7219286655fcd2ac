// Undo and Redo.
import json
import random
import test_tabs { BrowserTab, css, open_tab }
import ../helpers {
  make_move, offer, page_after, page_fed, page_resumed, shown_beliefs, shown_membrane, shown_prompt,
  shown_recital, shown_standings, shown_stretch, shown_word_count, trail,
}
import ../rules/helpers as tales {
  allowed_moves, almsgiver, early_jam, fed, first_meeting, played, until, until_word,
}
import ../rules/tale { Move, Tale }
import ../rules/walkthroughs { moves_to }

with test_tabs

fn page_with_a_toast_undone() -> BrowserTab {
  tab = page_after(first_meeting.moves() + [:choose(:toast_them)])
  tab.click("Undo")
  tab
}

// A tale on the way to The Ring, which has just swallowed this word.
fn tale_at(spelling: Str) -> Tale { played(Tale(), until_word(moves_to(:ring), spelling)) }

test "Undo goes back a move at a time, all the way to the start" {
  tab = page_fed([:right, :right])
  for recital in ["YOU ARE THE", "YOU ARE", "YOU"] {
    expect shown_recital(tab) == recital
    tab.click("Undo")
  }

  expect tab.is_visible("Swallow YOU") and tab.is_disabled("Undo")
}

test "Undo leads out of a jam and back to the start, with reloads on the way" {
  set_time_limit(120s)
  tab = page_after(early_jam.moves())
  tab.reload()
  expect shown_word_count(tab) == 12 and shown_membrane(tab) == "Stretched 15 of 15: a rumor"
  tab.click("Undo")
  expect shown_word_count(tab) == 11 and shown_membrane(tab) == "Stretched 14 of 15: a soap film"

  tab.reload()
  for _ in 0..12 { tab.click("Undo") }
  expect tab.is_visible("Swallow YOU") and tab.is_disabled("Undo")
}

test "Redo puts back the steps in order, and then has nothing to do" {
  expect open_tab("/", browser: "new").is_disabled("Redo")
  tab = page_fed([:right, :up_left])
  expect tab.is_disabled("Redo")
  for _ in 0..3 { tab.click("Undo") }
  expect shown_stretch(tab) == "0 of 14" and shown_word_count(tab) == 0

  for stretch in [3, 5, 6] {
    tab.click("Redo")
    expect shown_stretch(tab) == "{stretch} of 14"
  }

  expect tab.stored(:local, "tale") == json.encode(fed([:right, :up_left]))
  expect tab.is_disabled("Redo")
  shown = tab.screen()
  tab.press("ctrl+shift+z")
  expect tab.screen() == shown
}

test "an answer that's put back by the keys is saved, and can be undone after a reload" {
  tab = page_with_a_toast_undone()
  expect shown_standings(tab) == ["Rotifers: strangers at 0"] and tab.is_visible("Show answers")
  expect shown_stretch(tab) == "10 of 14"

  tab.press(each("ctrl+shift+z", "meta+shift+z"))
  for _ in 0..2 {
    expect shown_standings(tab) == ["Rotifers: friends at 2"] and not tab.is_visible("Show answers")
    expect shown_stretch(tab) == "10 of 17"
    tab.reload()
  }

  tab.click("Undo")
  expect shown_stretch(tab) == "10 of 14" and tab.is_visible("Show answers")
}

test "Redo outlasts a word in hand, a hint and any dialog, but not a new move" {
  tab = page_with_a_toast_undone()
  for control in [
    "Pick up WIN", "Pick up WIN", "How to play", "Close", "Endings", "Close", "Start over",
    "Keep going", "Hint for ONE CUSTOMER",
  ] {
    tab.click(control)
  }

  expect tab.is_enabled("Redo")
  tab.click(offer("Tell them that they win"))
  expect shown_stretch(tab) == "10 of 18" and tab.is_disabled("Redo")
  expect shown_standings(tab) == ["Rotifers: strangers at 1"]
}

test "Redo gives a gift again, and tells of the beliefs that it cost" {
  tab = page_after(almsgiver.moves() + [:choose(:give_alms)])
  lapsed = tab.texts(css(".news"))
  tab.click("Undo")
  expect shown_stretch(tab) == "16 of 19"
  expect tab.texts(css(".ledger dt"))[0] == "Inside the amoeba: 17"

  tab.click("Redo")
  expect tab.texts(css(".ledger dd"))[0] == "YOU ARE THE ONE"
  expect tab.texts(css(".ledger dt"))[0] == "Given to the rotifers: 4"
  expect shown_standings(tab)[0] == "Rotifers: friends at 3"
  expect shown_stretch(tab) == "16 of 22"
  expect shown_beliefs(tab) == ["FREE EVERYTHING"]
  expect tab.texts(css(".news")) == lapsed and lapsed[0].starts_with("Lapsed:")
}

test "an ending that's put back counts once, and Start over forgets it" {
  tab = page_fed([:right])
  for control in [offer("Let go, with dignity"), "Undo", "Redo"] { tab.click(control) }
  expect tab.texts(css(".finale .book")) == ["An ending · The Setting Down"]
  expect tab.is_visible("1 of 10 endings found")

  for control in ["Undo", "Start over", "Forget it"] { tab.click(control) }
  expect tab.is_disabled("Redo")
}

test "Redo puts back a jam unasked" {
  tab = page_resumed(until_word(early_jam.moves(), "THAN"))
  tab.click("Swallow EVERYTHING right")
  tab.click("Undo")
  expect not shown_prompt(tab).contains("You're jammed")
  tab.click("Redo")
  expect shown_prompt(tab).contains("You're jammed") and tab.count(css("dialog")) == 0
}

test "Redo goes on when nothing can be saved" {
  tab = page_fed([:right, :right])
  tab.set_storage_full(true)
  for control in ["Swallow ONE right", "Undo", "Undo", "Undo", "Redo", "Redo", "Redo"] {
    tab.click(control)
  }

  expect shown_recital(tab) == "YOU ARE THE ONE" and tab.is_disabled("Redo")
}

test "the newest thousand steps survive a reload" {
  set_time_limit(120s)
  (oldest, earlier, latest) = (Tale(), tale_at("PLEASE"), tale_at("COME"))
  tab = page_resumed(until_word(moves_to(:ring), "COME"))
  tab.store(:local, "steps", trail(latest, [oldest] + List.filled(999, earlier)))
  tab.click("Swallow AGAIN down and left")
  tab.reload()
  tab.click("Undo")
  expect tab.stored(:local, "steps") == trail(latest, List.filled(999, earlier))
}

test "Undo and Redo cost none of a thousand steps" {
  set_time_limit(120s)
  (oldest, earlier, latest) = (Tale(), tale_at("PLEASE"), tale_at("COME"))
  tab = page_resumed(until_word(moves_to(:ring), "COME"))
  full = trail(latest, [oldest] + List.filled(999, earlier))
  tab.store(:local, "steps", full)
  for control in ["Undo", "Undo", "Redo", "Redo"] { tab.click(control) }
  expect tab.stored(:local, "steps") == full and tab.is_disabled("Redo")
}

test "Undo and Redo agree with plain lists, whichever tab plays and whenever it's reloaded" {
  set_time_limit(120s)
  life = moves_to(:telling)
  opening = each(List<Move>(), until(life, :toll), until(life, :parliament), until(life, :corner))

  // Frequent switches and reloads try the saved steps, and rare ones let steps pile up for Redo.
  (switch_odds, reload_odds) = each((2, 3), (8, 10))
  var dice = random.new(opening.size), told: List<Tale> = [played(Tale(), opening)]
  var waiting: List<List<Tale>> = [[], []], active = 0, redone = 0
  tabs = [page_resumed(opening), open_tab("/")]
  for tab in tabs { tab.set_frame_rate(1) }
  for _ in 0..40 {
    if dice.below(switch_odds) == 0 { active = 1 - active }
    (tab, now) = (tabs[active], told[told.size - 1])
    if dice.below(reload_odds) == 0 {
      tab.reload()
      waiting[active] = []
    }

    (moves, roll) = (allowed_moves(now), dice.below(5))
    if roll < 2 and waiting[active].pop() is some(next) {
      tab.click("Redo")
      if next.ending == :burst { tab.click("Burst anyway") }
      told.push(next)
      redone += 1
    } else if moves.is_empty() or (told.size > 1 and roll is 2 | 3) {
      tab.click("Undo")
      waiting[active].push(now)
      told.truncate(told.size - 1)
    } else {
      move = moves[dice.below(moves.size)]
      make_move(tab, move, now.coil.end())
      if now.would_burst(move) { tab.click("Burst anyway") }
      told.push(played(now, [move]))
      waiting[active] = []
    }

    waiting[1 - active] = []
    expect tab.stored(:local, "steps") == trail(told[told.size - 1], told[..told.size - 1])
    expect tab.stored(:local, "tale") == json.encode(told[told.size - 1])
    expect shown_membrane(tabs[0]) == shown_membrane(tabs[1])
    for i, either in tabs {
      expect either.is_disabled("Undo") == (told.size == 1)
      expect either.is_disabled("Redo") == waiting[i].is_empty()
    }
  }

  expect redone > 0
}
