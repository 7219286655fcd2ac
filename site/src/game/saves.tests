// What a reload brings back, even if the save is damaged or the browser is full.
import json
import test_tabs { css, open_tab, wait }
import ../helpers {
  apology, controls_of, make_move, move_to_chromium, offer, page_after, page_fed, page_resumed,
  shown_beliefs, shown_membrane, shown_recital, trail,
}
import ../rules/helpers as tales { fed, played, to_the_toll, until, until_word }
import ../rules/tale { Move, Tale }
import ../rules/walkthroughs { moves_to }

with test_tabs

test "a reload keeps the folds, the answers and an Undo" {
  tab = page_fed(to_the_toll)
  tab.click(offer("Tell them that they win"))
  tab.click(offer("Let go, with dignity"))
  tab.click("Undo")
  tab.reload()
  expect shown_beliefs(tab) == ["THE CUSTOMER", "TO YOU", "YOU WIN"]
  expect shown_membrane(tab) == "Stretched 11 of 18: supple"

  tab.click("Endings")
  expect tab.texts(css(".found dt")) == ["The Setting Down"]
}

test "an unreadable save is owned up to until the first swallow, and costs no ending" {
  tab = open_tab("/")
  expect not tab.is_visible(apology)
  tab.click("Swallow YOU")
  tab.click(offer("Let go, with dignity"))
  tab.store(:local, "tale", "rain")
  for _ in 0..2 {
    tab.reload()
    tab.set_frame_rate(1)
    wait(1m)
    expect tab.is_visible(apology) and tab.is_disabled("Undo")
  }

  tab.click("Swallow YOU")
  expect not tab.is_visible(apology) and tab.stored(:local, "tale.unread") == "rain"
  tab.reload()
  tab.click("Undo")
  expect not tab.is_visible(apology) and tab.is_disabled("Undo")
  tab.click("Endings")
  expect tab.texts(css(".found dt")) == ["The Setting Down"]
}

test "each tab that opens a cut-off save says so, until a swallow, even an unsaved one" {
  saved = json.encode(each(Tale(), fed([:right])))
  kept = saved[..saved.size * each(0..=3) / 3]
  first = page_resumed(each(List<Move>(), until_word(moves_to(:ring), "THE")))
  is_full = each(false, true)
  first.store(:local, "tale", kept)

  // A tab that's already open still has its tale, and so has nothing to own up to.
  expect not first.is_visible(apology)
  first.reload()
  second = open_tab("/")
  for tab in [first, second] { expect tab.is_visible(apology) == (kept != saved) }

  first.set_storage_full(is_full)
  first.click(
    controls_of(first).first_where(it => it.starts_with("Swallow")) else panic("no place")
  )
  first.click("Undo")
  expect not first.is_visible(apology) and second.is_visible(apology) == (kept != saved and is_full)
}

test "a saved tale that breaks the rules, or that no play could reach, isn't believed" {
  going_on = until_word(moves_to(:burst), "THE")
  ended = until_word(moves_to(:burst), "ARE") + [:let_go]
  (moves, from, to) = each(
    (going_on, `"column":2`, `"column":5`),
    (going_on, `"membrane":14`, `"membrane":3`),
    (going_on, `"first":0`, `"first":1`),
    (ended, `"choices":[]`, `"choices":["stop","stop","stop","stop","stop","stop"]`),
    (ended, `"membrane":14`, `"membrane":5000`),
    (ended, `"let_go"`, `"full_stop"`),
  )
  tab = page_after(moves)
  saved = tab.stored(:local, "tale") else panic("nothing was saved")
  expect saved.contains(from)

  tab.store(:local, "tale", saved.replace(from, to))
  tab.reload()
  expect tab.is_visible("Swallow YOU") and tab.is_visible(apology)
}

test "a saved coil may have wandered far, but not to where its next step would overflow" {
  (cell, control) = each(
    (`{"column":-5000,"row":5000}`, "Swallow ARE right"),
    (`{"column":2147483647,"row":0}`, "Swallow YOU"),
    (`{"column":0,"row":-2147483648}`, "Swallow YOU"),
  )
  tab = open_tab("/")
  tab.store(:local, "tale", `{"coil":{"first":0,"cells":[CELL]}}`.replace("CELL", cell))
  tab.reload()
  expect tab.is_visible(control) and tab.is_visible(apology) == (control == "Swallow YOU")
}

test "damaged steps are lost, and the tale and the endings aren't" {
  (earlier, now) = (fed([]), fed([:right]))
  honest = trail(now, [earlier])
  steps = each(
    honest,
    "rain",
    honest[..honest.size - 9],
    trail(fed([:left]), [earlier]),
    trail(now, [played(Tale(), moves_to(:burst))]),
    trail(now, [played(earlier, [:let_go]), earlier]),
    trail(now, List.filled(1001, earlier)),
    honest.replace(json.encode(earlier), `{"membrane":5000}`),
    honest.replace(json.encode(earlier), `{"coil":{"cells":[{"column":2147483647}]}}`),
  )
  tab = page_fed([:right])
  tab.click(offer("Let go, with dignity"))
  tab.click("Undo")
  tab.store(:local, "steps", steps)
  tab.reload()
  expect shown_recital(tab) == "YOU ARE" and tab.is_enabled("Undo") == (steps == honest)

  tab.click("Swallow THE right")
  tab.reload()
  tab.click("Undo")
  expect shown_recital(tab) == "YOU ARE"
  expect tab.stored_keys(:local) == ["endings", "steps", "tale"]
  tab.click("Endings")
  expect tab.texts(css(".found dt")) == ["The Setting Down"]
}

test "the tale goes on when nothing can be saved" {
  tab = page_fed([])
  tab.set_storage_full(true)
  tab.click("Swallow ARE right")
  tab.click("Swallow THE right")
  expect shown_recital(tab) == "YOU ARE THE"
}

test "steps that there was no room to save last until a reload, and leave no stale ones" {
  tab = page_fed([:right])
  tab.set_storage_full(true)
  tab.click("Swallow THE right")
  for _ in 0..2 { tab.click("Undo") }
  expect shown_recital(tab) == "YOU"
  expect tab.is_visible("Your changes couldn't be saved on this device.")

  tab.reload()
  expect shown_recital(tab) == "YOU ARE" and tab.is_disabled("Undo")
}

test "in a browser that's nearly full, the steps make way for the tale and its ending" {
  set_time_limit(120s)
  moves = moves_to(:divided)
  opening = until(moves, :toll)
  tab = page_after(opening)

  // Chromium's storage holds 5 MiB.
  move_to_chromium(tab)
  used = tab.stored_keys(:local).sum(key => key.size + (tab.stored(:local, key)?.size else 0))
  tab.store(:local, "junk", "x".repeat(5 * 1024 * 1024 - used - 150))
  for i in opening.size..moves.size {
    make_move(tab, moves[i], played(Tale(), moves[..i]).coil.end())
  }

  expect not tab.is_visible("Your changes couldn't be saved on this device.")

  tab.reload()
  expect tab.texts(css(".finale .book")) == ["An ending · The Schism"]
  expect tab.is_visible("1 of 10 endings found") and tab.is_disabled("Undo")
}
