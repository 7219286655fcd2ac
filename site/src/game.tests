import json
import random
import test_tabs { BrowserTab, css, open_tab, wait }
import ./helpers {
  card, controls_of, make_move, move_to_chromium, offer, page_after, page_fed, page_resumed,
  shown_beliefs, shown_membrane, shown_prompt, shown_recital, shown_standings, shown_stretch,
  shown_word_count,
}
import ./rules/encounter { Encounter }
import ./rules/helpers as tales {
  allowed_moves, almsgiver, early_jam, fed, first_meeting, moth_biter, played, speaker_eater,
  taut_line, to_the_toll, until, until_word,
}
import ./rules/walkthroughs { moves_to }

with test_tabs

test "a reload keeps the folds, the answers and an Undo" {
  tab = page_fed(to_the_toll)
  tab.click(offer("Tell them that they win"))
  tab.click(offer("Let go, with dignity"))
  tab.click("Undo")
  tab.reload()
  expect shown_beliefs(tab) == ["THE CUSTOMER", "TO YOU", "YOU WIN"]
  expect shown_membrane(tab) == "Stretched 11 of 18: supple"

  tab.click("Endings")
  expect tab.texts(css(".found dt")) == ["The Setting Down"]
}

test "Undo goes back a move at a time, all the way to the start" {
  tab = page_fed([:right, :right])
  for recital in ["YOU ARE THE", "YOU ARE", "YOU"] {
    expect shown_recital(tab) == recital
    tab.click("Undo")
  }

  expect tab.is_visible("Swallow YOU") and tab.is_disabled("Undo")
}

test "Undo leads out of a jam and back to the start, with reloads on the way" {
  set_time_limit(120s)
  tab = page_after(early_jam.moves())
  tab.reload()
  expect shown_word_count(tab) == 12 and shown_membrane(tab) == "Stretched 15 of 15: a rumor"
  tab.click("Undo")
  expect shown_word_count(tab) == 11 and shown_membrane(tab) == "Stretched 14 of 15: a soap film"

  tab.reload()
  for _ in 0..12 { tab.click("Undo") }
  expect tab.is_visible("Swallow YOU") and tab.is_disabled("Undo")
}

// This is how the page saved `early_jam` before it kept Undo's steps.
const old_save = `{"coil":{"first":0,"cells":[`
  + `{"column":0,"row":0},{"column":1,"row":0},{"column":0,"row":1},{"column":1,"row":1},`
  + `{"column":0,"row":2},{"column":1,"row":2},{"column":0,"row":3},{"column":1,"row":3},`
  + `{"column":0,"row":4},{"column":1,"row":4},{"column":0,"row":5},{"column":1,"row":5}`
  + `]},"membrane":15,"gifts":[],"choices":["shove_through"]}`

test "an old save opens with no steps, and an ending that's undone after a reload stays found" {
  set_time_limit(120s)
  tab = open_tab("/")
  tab.store(:local, "tale", old_save)
  tab.reload()
  expect shown_word_count(tab) == 12 and tab.is_disabled("Undo")

  jammed = tab.screen()
  tab.click(offer("Let go, with dignity"))
  tab.reload()
  tab.click("Undo")
  expect tab.screen() == jammed.replace("[Redo, disabled]", "[Redo]")
  tab.click("Endings")
  expect tab.texts(css(".found dt")) == ["The Setting Down"]
}

test "two tabs share Undo's steps, until Start over clears them" {
  set_time_limit(120s)
  first = page_fed([:right, :right])
  second = open_tab("/")
  second.click("Undo")
  for either in [first, second] { expect shown_recital(either) == "YOU ARE" }
  first.click("Undo")
  for either in [first, second] { expect shown_recital(either) == "YOU" }

  first.click("Start over")
  first.click("Forget it")
  first.reload()
  for either in [first, second] { expect either.is_disabled("Undo") }
}

// An empty amoeba, and one that's waiting at the first, a middle and the last encounter.
fn openings() -> List<List<Move>> {
  [List<Move>()] + [Encounter.toll, :parliament, :corner].map(it => until(moves_to(:telling), it))
}

test "Undo agrees with a plain list of tales, whichever tab plays and whenever it's reloaded" {
  set_time_limit(120s)
  opening = each(openings())
  var dice = random.new(opening.size), told: List<Tale> = [played(Tale(), opening)]
  tabs = [page_resumed(opening), open_tab("/")]
  for tab in tabs { tab.set_frame_rate(1) }
  for _ in 0..40 {
    (tab, now) = (tabs[dice.below(2)], told[told.size - 1])
    if dice.below(3) == 0 { tab.reload() }
    moves = allowed_moves(now)
    if moves.is_empty() or (told.size > 1 and dice.below(5) < 2) {
      tab.click("Undo")
      told.truncate(told.size - 1)
    } else {
      move = moves[dice.below(moves.size)]
      make_move(tab, move, now.coil.end())
      if now.would_burst(move) { tab.click("Burst anyway") }
      told.push(played(now, [move]))
    }

    expect tab.stored(:local, "tale") == json.encode(told[told.size - 1])
    expect shown_membrane(tabs[0]) == shown_membrane(tabs[1])
    for either in tabs { expect either.is_disabled("Undo") == (told.size == 1) }
  }
}

test "Redo puts back the steps in order, and then has nothing to do" {
  expect open_tab("/", browser: "new").is_disabled("Redo")
  tab = page_fed([:right, :up_left])
  expect tab.is_disabled("Redo")
  for _ in 0..3 { tab.click("Undo") }
  expect shown_stretch(tab) == "0 of 14" and shown_word_count(tab) == 0

  for stretch in [3, 5, 6] {
    tab.click("Redo")
    expect shown_stretch(tab) == "{stretch} of 14"
  }

  expect tab.stored(:local, "tale") == json.encode(fed([:right, :up_left]))
  expect tab.is_disabled("Redo")
  shown = tab.screen()
  tab.press("ctrl+shift+z")
  expect tab.screen() == shown
}

fn page_with_a_toast_undone() -> BrowserTab {
  tab = page_after(first_meeting.moves() + [:choose(:toast_them)])
  tab.click("Undo")
  tab
}

test "an answer that's put back by the keys is saved, and can be undone after a reload" {
  tab = page_with_a_toast_undone()
  expect shown_standings(tab) == ["Rotifers: strangers at 0"] and tab.is_visible("Show answers")
  expect shown_stretch(tab) == "10 of 14"

  tab.press(each("ctrl+shift+z", "meta+shift+z"))
  for _ in 0..2 {
    expect shown_standings(tab) == ["Rotifers: friends at 2"] and not tab.is_visible("Show answers")
    expect shown_stretch(tab) == "10 of 17"
    tab.reload()
  }

  tab.click("Undo")
  expect shown_stretch(tab) == "10 of 14" and tab.is_visible("Show answers")
}

test "Redo outlasts a word in hand, a hint and any dialog, but not a new move" {
  tab = page_with_a_toast_undone()
  for control in [
    "Pick up WIN", "Pick up WIN", "How to play", "Close", "Endings", "Close", "Start over",
    "Keep going", "Hint for ONE CUSTOMER",
  ] {
    tab.click(control)
  }

  expect tab.is_enabled("Redo")
  tab.click(offer("Tell them that they win"))
  expect shown_stretch(tab) == "10 of 18" and tab.is_disabled("Redo")
  expect shown_standings(tab) == ["Rotifers: strangers at 1"]
}

test "Redo gives a gift again, and tells of the beliefs that it cost" {
  tab = page_after(almsgiver.moves() + [:choose(:give_alms)])
  lapsed = tab.texts(css(".news"))
  tab.click("Undo")
  expect shown_stretch(tab) == "16 of 19"
  expect tab.texts(css(".ledger dt"))[0] == "Inside the amoeba: 17"

  tab.click("Redo")
  expect tab.texts(css(".ledger dd"))[0] == "YOU ARE THE ONE"
  expect tab.texts(css(".ledger dt"))[0] == "Given to the rotifers: 4"
  expect shown_standings(tab)[0] == "Rotifers: friends at 3"
  expect shown_stretch(tab) == "16 of 22"
  expect shown_beliefs(tab) == ["FREE EVERYTHING"]
  expect tab.texts(css(".news")) == lapsed and lapsed[0].starts_with("Lapsed:")
}

test "an ending that's put back counts once, and Start over forgets it" {
  tab = page_fed([:right])
  for control in [offer("Let go, with dignity"), "Undo", "Redo"] { tab.click(control) }
  expect tab.texts(css(".finale .book")) == ["An ending · The Setting Down"]
  expect tab.is_visible("1 of 10 endings found")

  for control in ["Undo", "Start over", "Forget it"] { tab.click(control) }
  expect tab.is_disabled("Redo")
}

test "what waits for Redo isn't saved or shared, and goes when another tab changes the tale" {
  first = page_fed([:right, :right])
  first.click("Undo")
  first.reload()
  expect shown_word_count(first) == 2 and first.is_disabled("Redo")

  first.click("Undo")
  second = open_tab("/")
  expect first.is_enabled("Redo") and second.is_disabled("Redo")
  second.click("Swallow ARE left")
  expect shown_recital(first) == "YOU ARE" and first.is_disabled("Redo")
  expect first.stored(:local, "tale") == json.encode(fed([:left]))
}

// Chromium's Back brings a page back without reloading it.
fn go_elsewhere(tab: BrowserTab) {
  move_to_chromium(tab)
  tab.visit("/elsewhere")
}

test "after Back, Redo doesn't bring in a tale that another tab has started over from" {
  set_time_limit(120s)
  first = page_fed([:right, :up_left])
  for _ in 0..3 { first.click("Undo") }
  go_elsewhere(first)
  second = page_fed([:left, :left])
  for control in ["Start over", "Forget it"] { second.click(control) }

  first.back()
  expect first.is_disabled("Redo")
  first.press("ctrl+shift+z")
  for either in [first, second] { expect shown_word_count(either) == 0 }
}

test "after Back, Redo is left to the tab that has since made a move and undone it" {
  set_time_limit(120s)
  first = page_fed([:right, :up_left])
  first.click("Undo")
  go_elsewhere(first)
  second = open_tab("/")
  for control in ["Swallow THE right", "Undo"] { second.click(control) }

  first.back()
  expect shown_stretch(first) == "5 of 14" and first.is_disabled("Redo")
  second.click("Redo")
  expect second.stored(:local, "tale") == json.encode(fed([:right, :right]))
}

// What another tab might press at YOU ARE. All but the first two end just where they began.
fn errands() -> List<List<Text>> {
  [
    ["Undo"],
    ["Swallow THE right"],
    ["Swallow THE right", "Undo"],
    ["Undo", "Redo"],
    ["Undo", "Swallow ARE right"],
    ["Pick up ARE", "Tug ARE up and left", "Undo"],
    [offer("Let go, with dignity"), "Undo"],
    ["Start over", "Forget it", "Swallow YOU", "Swallow ARE right"],
  ]
}

test "whatever another tab plays while this one is away, Back leaves Redo nothing to put back" {
  set_time_limit(120s)
  first = page_after([:swallow(:right), :swallow(:right), :swallow(:up_left)])
  first.click("Undo")
  go_elsewhere(first)
  second = open_tab("/")
  second.set_frame_rate(1)
  for control in each(errands()) { second.click(control) }
  (shown, steps) = (second.screen(), second.stored(:local, "steps"))

  first.back()
  expect first.is_disabled("Redo") and shown_membrane(first) == shown_membrane(second)
  first.press("ctrl+shift+z")
  expect second.stored(:local, "steps") == steps and second.screen() == shown
}

test "a frozen tab that hears only the last of another's changes has nothing to put back" {
  tab = page_fed([:right, :up_left])
  tab.click("Undo")
  expect tab.is_enabled("Redo")

  // The other tab's saves are copied over from a second browser. A nearly full one has no steps.
  keys: List<Text> = each(["tale", "steps"], ["tale"])
  (other, errand) = (page_fed([:right], browser: "other"), each(errands()))
  for i, control in errand {
    other.click(control)
    for key in keys {
      tab.store(:local, key, other.stored(:local, key), is_heard: i == errand.size - 1)
    }
  }

  expect tab.is_disabled("Redo")
}

test "whatever another tab plays while Start over is asking, a yes forgets nothing" {
  tab = page_fed([:right])
  other = open_tab("/")
  tab.click("Start over")
  for control in each(errands()) { other.click(control) }
  (shown, steps) = (other.screen(), other.stored(:local, "steps"))
  tab.click("Forget it")
  expect other.stored(:local, "steps") == steps and other.screen() == shown
}

test "Back forgets what's waiting even if nobody has played, but no move, saved or not" {
  set_time_limit(120s)
  tab = page_fed([:right])
  tab.set_storage_full(each(false, true))
  for control in ["Swallow THE right", "Swallow ONE right", "Undo"] { tab.click(control) }
  tab.hide()
  tab.show()
  expect tab.is_enabled("Redo")

  go_elsewhere(tab)
  tab.back()
  expect shown_recital(tab) == "YOU ARE THE" and tab.is_disabled("Redo")
  tab.click("Undo")
  tab.click("Redo")
  expect shown_recital(tab) == "YOU ARE THE"
}

test "Redo goes on when nothing can be saved" {
  tab = page_fed([:right, :right])
  tab.set_storage_full(true)
  for control in ["Swallow ONE right", "Undo", "Undo", "Undo", "Redo", "Redo", "Redo"] {
    tab.click(control)
  }

  expect shown_recital(tab) == "YOU ARE THE ONE" and tab.is_disabled("Redo")
}

test "Redo agrees with a plain list for each tab, whichever plays and whenever it's reloaded" {
  set_time_limit(120s)
  opening = each(openings())
  var dice = random.new(opening.size), told: List<Tale> = [played(Tale(), opening)]
  var waiting: List<List<Tale>> = [[], []], active = 0, redone = 0
  tabs = [page_resumed(opening), open_tab("/")]
  for tab in tabs { tab.set_frame_rate(1) }
  for _ in 0..40 {
    if dice.below(8) == 0 { active = 1 - active }
    (tab, now) = (tabs[active], told[told.size - 1])
    if dice.below(10) == 0 {
      tab.reload()
      waiting[active] = []
    }

    (moves, roll) = (allowed_moves(now), dice.below(5))
    if roll < 2 and waiting[active].pop() is some(next) {
      tab.click("Redo")
      if next.ending == :burst { tab.click("Burst anyway") }
      told.push(next)
      redone += 1
    } else if moves.is_empty() or (told.size > 1 and roll is 2 | 3) {
      tab.click("Undo")
      waiting[active].push(now)
      told.truncate(told.size - 1)
    } else {
      move = moves[dice.below(moves.size)]
      make_move(tab, move, now.coil.end())
      if now.would_burst(move) { tab.click("Burst anyway") }
      told.push(played(now, [move]))
      waiting[active] = []
    }

    waiting[1 - active] = []
    expect tab.stored(:local, "steps") == trail(told[told.size - 1], told[..told.size - 1])
    expect tab.stored(:local, "tale") == json.encode(told[told.size - 1])
    expect shown_membrane(tabs[0]) == shown_membrane(tabs[1])
    for i, either in tabs { expect either.is_disabled("Redo") == waiting[i].is_empty() }
  }

  expect redone > 0
}

fn page_with_a_burst_undone() -> BrowserTab {
  tab = page_fed(taut_line)
  for control in ["Swallow TO right", "Burst anyway", "Undo"] { tab.click(control) }
  tab
}

test "Redo warns before it puts back a burst, and a no leaves that waiting" {
  tab = page_with_a_burst_undone()
  tab.press("ctrl+shift+z")
  expect tab.is_visible("That would stretch the membrane to 15, when it could bear only 14.")
  tab.click("Hold together")
  expect shown_membrane(tab) == "Stretched 13 of 14: a soap film"

  tab.click("Redo")
  tab.click("Burst anyway")
  expect shown_membrane(tab) == "Stretched 15 of 14: burst" and tab.is_disabled("Redo")
}

test "Redo puts back a jam unasked" {
  tab = page_resumed(until_word(early_jam.moves(), "THAN"))
  tab.click("Swallow EVERYTHING right")
  tab.click("Undo")
  expect not shown_prompt(tab).contains("You're jammed")
  tab.click("Redo")
  expect shown_prompt(tab).contains("You're jammed") and tab.count(css("dialog")) == 0
}

test "a yes to Redo's warning doesn't burst a tale that another tab has since changed" {
  tab = page_with_a_burst_undone()
  other = open_tab("/")
  tab.click("Redo")
  other.click("Swallow TO down and left")
  tab.click("Burst anyway")
  for either in [tab, other] {
    expect shown_membrane(either) == "Stretched 14 of 14: a rumor"
  }
}

// Saved steps, with none of their rules, so that a test can tamper with them.
fn trail(tale: Tale, steps: List<Tale>) -> Text { json.fill(`{"tale":?,"steps":?}`, tale, steps) }

fn tale_at(spelling: Str) -> Tale { played(Tale(), until_word(moves_to(:ring), spelling)) }

test "the newest thousand steps survive a reload" {
  set_time_limit(120s)
  (oldest, earlier, latest) = (Tale(), tale_at("PLEASE"), tale_at("COME"))
  tab = page_resumed(until_word(moves_to(:ring), "COME"))
  tab.store(:local, "steps", trail(latest, [oldest] + List.filled(999, earlier)))
  tab.click("Swallow AGAIN down and left")
  tab.reload()
  tab.click("Undo")
  expect tab.stored(:local, "steps") == trail(latest, List.filled(999, earlier))
}

test "Undo and Redo cost none of a thousand steps" {
  set_time_limit(120s)
  (oldest, earlier, latest) = (Tale(), tale_at("PLEASE"), tale_at("COME"))
  tab = page_resumed(until_word(moves_to(:ring), "COME"))
  full = trail(latest, [oldest] + List.filled(999, earlier))
  tab.store(:local, "steps", full)
  for control in ["Undo", "Undo", "Redo", "Redo"] { tab.click(control) }
  expect tab.stored(:local, "steps") == full and tab.is_disabled("Redo")
}

test "damaged steps are lost, and the tale and the endings aren't" {
  (earlier, now) = (fed([]), fed([:right]))
  honest = trail(now, [earlier])
  steps = each(
    honest,
    "rain",
    honest[..honest.size - 9],
    trail(fed([:left]), [earlier]),
    trail(now, [played(Tale(), moves_to(:burst))]),
    trail(now, [played(earlier, [:let_go]), earlier]),
    trail(now, List.filled(1001, earlier)),
    honest.replace(json.encode(earlier), `{"membrane":5000}`),
    honest.replace(json.encode(earlier), `{"coil":{"cells":[{"column":2147483647}]}}`),
  )
  tab = page_fed([:right])
  tab.click(offer("Let go, with dignity"))
  tab.click("Undo")
  tab.store(:local, "steps", steps)
  tab.reload()
  expect shown_recital(tab) == "YOU ARE" and tab.is_enabled("Undo") == (steps == honest)

  tab.click("Swallow THE right")
  tab.reload()
  tab.click("Undo")
  expect shown_recital(tab) == "YOU ARE"
  expect tab.stored_keys(:local) == ["endings", "steps", "tale"]
  tab.click("Endings")
  expect tab.texts(css(".found dt")) == ["The Setting Down"]
}

test "steps that there was no room to save last until a reload, and leave no stale ones" {
  tab = page_fed([:right])
  tab.set_storage_full(true)
  tab.click("Swallow THE right")
  for _ in 0..2 { tab.click("Undo") }
  expect shown_recital(tab) == "YOU"
  expect tab.is_visible("Your changes couldn't be saved on this device.")

  tab.reload()
  expect shown_recital(tab) == "YOU ARE" and tab.is_disabled("Undo")
}

test "in a browser that's nearly full, the steps make way for the tale and its ending" {
  set_time_limit(120s)
  moves = moves_to(:divided)
  opening = until(moves, :toll)
  tab = page_after(opening)

  // Chromium's storage holds 5 MiB.
  move_to_chromium(tab)
  used = tab.stored_keys(:local).sum(key => key.size + (tab.stored(:local, key)?.size else 0))
  tab.store(:local, "junk", "x".repeat(5 * 1024 * 1024 - used - 150))
  for i in opening.size..moves.size {
    make_move(tab, moves[i], played(Tale(), moves[..i]).coil.end())
  }

  expect not tab.is_visible("Your changes couldn't be saved on this device.")

  tab.reload()
  expect tab.texts(css(".finale .book")) == ["An ending · The Schism"]
  expect tab.is_visible("1 of 10 endings found") and tab.is_disabled("Undo")
}

const apology = "Your saved tale couldn't be read, so a new one has begun."

test "an unreadable save is owned up to until the first swallow, and costs no ending" {
  tab = open_tab("/")
  expect not tab.is_visible(apology)
  tab.click("Swallow YOU")
  tab.click(offer("Let go, with dignity"))
  tab.store(:local, "tale", "rain")
  for _ in 0..2 {
    tab.reload()
    tab.set_frame_rate(1)
    wait(1m)
    expect tab.is_visible(apology) and tab.is_disabled("Undo")
  }

  tab.click("Swallow YOU")
  expect not tab.is_visible(apology) and tab.stored(:local, "tale.unread") == "rain"
  tab.reload()
  tab.click("Undo")
  expect not tab.is_visible(apology) and tab.is_disabled("Undo")
  tab.click("Endings")
  expect tab.texts(css(".found dt")) == ["The Setting Down"]
}

// This is how the page saved `speaker_eater` once it had linked arms, before foes could refuse.
const old_linked_save = `{"coil":{"first":0,"cells":[`
  + `{"column":0,"row":0},{"column":1,"row":0},{"column":2,"row":0},{"column":2,"row":1},`
  + `{"column":1,"row":1},{"column":0,"row":2},{"column":0,"row":1},{"column":-1,"row":1},`
  + `{"column":-1,"row":0},{"column":-2,"row":1},{"column":-3,"row":2},{"column":-3,"row":3},`
  + `{"column":-2,"row":2},{"column":-2,"row":3},{"column":-1,"row":2},{"column":-1,"row":3},`
  + `{"column":0,"row":3},{"column":1,"row":2},{"column":1,"row":3},{"column":2,"row":3},`
  + `{"column":2,"row":2},{"column":3,"row":1},{"column":3,"row":0},{"column":3,"row":-1},`
  + `{"column":2,"row":-1},{"column":1,"row":-1},{"column":0,"row":-1}`
  + `]},"membrane":21,"gifts":[],`
  + `"choices":["crown_them","nod","eat_the_speaker","tiptoe","link_up"]}`

// Opens a save that was made by these moves and one more, with a step for each.
fn page_with_old_save(saved: Str, moves: [Move]) -> BrowserTab {
  steps = List.filled_by(moves.size + 1, count => played(Tale(), moves[..count]))
  tab = page_resumed([])
  tab.store(:local, "tale", saved)
  tab.store(
    :local,
    "steps",
    json.fill(`{"tale":0,"steps":?}`, steps).replace(`"tale":0`, `"tale":` + saved),
  )
  tab.reload()
  tab
}

test "an old save that linked arms with foes opens with its steps, and can't do it again" {
  set_time_limit(120s)
  tab = page_with_old_save(old_linked_save, speaker_eater.moves())
  expect shown_word_count(tab) == 27 and shown_stretch(tab) == "19 of 21"
  expect shown_standings(tab)[0] == "Rotifers: foes at −2" and not tab.is_visible(apology)

  tab.click("Swallow PLEASE left")
  tab.reload()
  expect shown_word_count(tab) == 28
  for _ in 0..2 { tab.click("Undo") }
  expect shown_stretch(tab) == "19 of 22"
  expect tab.is_disabled(card("Link arms with the gutter"))
}

test "Redo stops short of linking arms with foes, and forgets what followed it" {
  set_time_limit(120s)
  tab = page_with_old_save(old_linked_save, speaker_eater.moves())
  if each(false, true) {
    for control in ["Swallow PLEASE left", "Undo"] { tab.click(control) }
    expect tab.is_enabled("Redo")
  }

  tab.click("Undo")
  expect shown_stretch(tab) == "19 of 22" and tab.is_disabled("Redo")
  waiting = tab.screen()
  tab.press("ctrl+shift+z")
  expect tab.screen() == waiting

  for _ in 0..19 { tab.click("Undo") }
  expect shown_word_count(tab) == 11 and shown_stretch(tab) == "15 of 18"
  for _ in 0..19 { tab.click("Redo") }
  expect shown_stretch(tab) == "19 of 22" and tab.is_disabled("Redo")
  expect tab.texts(css(".scene h3")) == ["The Flood"] and tab.is_visible("Show answers")
}

// `moth_biter` with FOREVER down and right, as it was saved once the moth had rescued it.
fn old_rescued_save() -> Text {
  json.encode(played(Tale(), moth_biter.moves() + [:swallow(:down_right)]))
    .replace(`"tiptoe"]`, `"tiptoe","look_up"],"ending":"moon"`)
}

test "an old save that was rescued by a foe keeps its ending" {
  tab = page_resumed([])
  tab.store(:local, "tale", old_rescued_save())
  tab.reload()
  expect tab.texts(css(".finale .book")) == ["An ending · The Assumption"]
  expect shown_standings(tab)[1] == "Moth: a foe at −3"
  expect tab.has_text(css(".finale"), "she had foreseen herself saving a foe")
}

test "Redo doesn't put back a rescue by a foe" {
  tab = page_with_old_save(old_rescued_save(), moth_biter.moves() + [:swallow(:down_right)])
  tab.click("Undo")
  expect tab.is_disabled(card("Wait to be rescued")) and tab.is_disabled("Redo")
}

test "each tab that opens a cut-off save says so, until a swallow, even an unsaved one" {
  saved = json.encode(each(Tale(), fed([:right])))
  kept = saved[..saved.size * each(0..=3) / 3]
  first = page_resumed(each(List<Move>(), until_word(moves_to(:ring), "THE")))
  is_full = each(false, true)
  first.store(:local, "tale", kept)

  // A tab that's already open still has its tale, and so has nothing to own up to.
  expect not first.is_visible(apology)
  first.reload()
  second = open_tab("/")
  for tab in [first, second] { expect tab.is_visible(apology) == (kept != saved) }

  first.set_storage_full(is_full)
  first.click(
    controls_of(first).first_where(it => it.starts_with("Swallow")) else panic("no place")
  )
  first.click("Undo")
  expect not first.is_visible(apology) and second.is_visible(apology) == (kept != saved and is_full)
}

test "a saved tale that breaks the rules isn't believed" {
  (from, to) = each(
    (`"column":2`, `"column":5`),
    (`"membrane":14`, `"membrane":3`),
    (`"first":0`, `"first":1`),
  )
  tab = page_fed([:right, :right])
  saved = tab.stored(:local, "tale") else panic("nothing was saved")
  expect saved.contains(from)

  tab.store(:local, "tale", saved.replace(from, to))
  tab.reload()
  expect tab.is_visible("Swallow YOU") and tab.is_visible(apology)
}

test "a saved tale that no play could reach isn't believed" {
  (from, to) = each(
    (`"choices":[]`, `"choices":["stop","stop","stop","stop","stop","stop"]`),
    (`"membrane":14`, `"membrane":5000`),
    (`"let_go"`, `"full_stop"`),
  )
  tab = page_fed([:right])
  tab.click(offer("Let go, with dignity"))
  saved = tab.stored(:local, "tale") else panic("nothing was saved")
  expect saved.contains(from)

  tab.store(:local, "tale", saved.replace(from, to))
  tab.reload()
  expect tab.is_visible("Swallow YOU") and tab.is_visible(apology)
}

test "a saved coil may have wandered far, but not to where its next step would overflow" {
  (cell, control) = each(
    (`{"column":-5000,"row":5000}`, "Swallow ARE right"),
    (`{"column":2147483647,"row":0}`, "Swallow YOU"),
    (`{"column":0,"row":-2147483648}`, "Swallow YOU"),
  )
  tab = open_tab("/")
  tab.store(:local, "tale", `{"coil":{"first":0,"cells":[CELL]}}`.replace("CELL", cell))
  tab.reload()
  expect tab.is_visible(control) and tab.is_visible(apology) == (control == "Swallow YOU")
}

test "an ending that was saved three times counts once" {
  tab = open_tab("/")
  tab.store(:local, "endings", `["sea","sea","ring","sea"]`)
  tab.click("Endings")
  expect tab.texts(css("dialog h2")) == ["2 of 10 endings found"]
  expect tab.texts(css(".found dt")) == ["The Ring", "The Sea"]
}

test "an unreadable list of endings counts as none found, with no notice" {
  tab = page_resumed([:swallow(:right)])
  shown = tab.screen()
  tab.store(:local, "endings", `["sea","moon","ri`)
  tab.reload()
  expect tab.screen() == shown
  tab.click("Endings")
  expect tab.texts(css("dialog h2")) == ["0 of 10 endings found"]
}

test "an ending that this version doesn't know doesn't cost the others" {
  tab = page_fed([])
  tab.store(:local, "endings", `["sea","sequel","ring"]`)
  tab.click(offer("Let go, with dignity"))
  expect tab.texts(css(".finale small")) == ["3 of 10 endings found"]
}

test "the endings found are just the saved ones and the new one, whatever else is in the list" (
  entries: List<(Ending?, Text)>,
) {
  names = entries.map(((outcome, stranger)) => "{outcome?.name else stranger}")
  tab = page_fed([])
  tab.store(:local, "endings", json.encode(names))
  tab.click(offer("Let go, with dignity"))
  tab.reload()
  tab.click("Endings")
  expect tab.texts(css(".found dt"))
    == Ending.all.filter(it => it == :let_go or names.has(it.name)).map(it => "{it.title}")
}

test "a warning doesn't burst a tale that another tab has since changed" {
  tab = page_fed(taut_line)
  other = open_tab("/")
  tab.click("Swallow TO right")
  other.click("Swallow TO down and left")
  tab.click("Burst anyway")
  for either in [tab, other] {
    expect shown_membrane(either) == "Stretched 14 of 14: a rumor"
  }

  tab.click("Undo")
  expect shown_membrane(tab) == "Stretched 13 of 14: a soap film"
}

test "a yes to starting over doesn't erase what another tab has since played" {
  tab = page_fed([])
  other = open_tab("/")
  tab.click("Start over")
  other.click("Swallow ARE right")
  tab.click("Forget it")
  for either in [tab, other] { expect shown_recital(either) == "YOU ARE" }
}

test "a yes about an ended tale doesn't erase the ending that another tab has since tried" {
  tab = page_fed([])
  other = open_tab("/")
  tab.click(offer("Let go, with dignity"))
  tab.click(each("Start over", "Be another amoeba"))
  for control in ["Undo", "Swallow ARE right", offer("Let go, with dignity")] {
    other.click(control)
  }

  tab.click("Forget it")
  for either in [tab, other] {
    expect either.count(css(".finale")) == 1 and shown_word_count(either) == 2
  }
}

test "one yes is good for one burst" {
  tab = page_fed(taut_line)
  tab.click("Swallow TO right")
  tab.click("Burst anyway")
  expect shown_membrane(tab) == "Stretched 15 of 14: burst"

  tab.click("Undo")
  tab.press_in("Swallow TO right", each("enter", "space"))
  expect tab.is_visible("This will burst you")
  tab.click("Hold together")
  expect shown_membrane(tab) == "Stretched 13 of 14: a soap film"
}

test "starting over is saved, and clears the news in every tab" {
  tab = page_fed(to_the_toll)
  other = open_tab("/")
  other.click("Pick up WIN")
  other.click("Tug WIN down and right")
  expect other.has_text(css(".vitals"), "Lapsed: YOU WIN.")

  other.click("Start over")
  other.click("Forget it")
  for either in [tab, other] {
    expect either.is_visible("Swallow YOU") and either.is_disabled("Undo")
    expect not either.has_text(css(".vitals"), "YOU WIN")
  }
}

test "the tale goes on when nothing can be saved" {
  tab = page_fed([])
  tab.set_storage_full(true)
  tab.click("Swallow ARE right")
  tab.click("Swallow THE right")
  expect shown_recital(tab) == "YOU ARE THE"
}
