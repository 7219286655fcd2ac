// Saves that earlier versions of the page wrote.
import json
import test_tabs { BrowserTab, css, open_tab }
import ../helpers {
  apology, card, offer, page_resumed, shown_standings, shown_stretch, shown_word_count,
}
import ../rules/helpers as tales { moth_biter, played, speaker_eater }
import ../rules/tale { Move, Tale }

with test_tabs

// This is how the page saved `early_jam` before it kept Undo's steps.
const old_save = `{"coil":{"first":0,"cells":[`
  + `{"column":0,"row":0},{"column":1,"row":0},{"column":0,"row":1},{"column":1,"row":1},`
  + `{"column":0,"row":2},{"column":1,"row":2},{"column":0,"row":3},{"column":1,"row":3},`
  + `{"column":0,"row":4},{"column":1,"row":4},{"column":0,"row":5},{"column":1,"row":5}`
  + `]},"membrane":15,"gifts":[],"choices":["shove_through"]}`

// This is how the page saved `speaker_eater` once it had linked arms, before foes could refuse.
const old_linked_save = `{"coil":{"first":0,"cells":[`
  + `{"column":0,"row":0},{"column":1,"row":0},{"column":2,"row":0},{"column":2,"row":1},`
  + `{"column":1,"row":1},{"column":0,"row":2},{"column":0,"row":1},{"column":-1,"row":1},`
  + `{"column":-1,"row":0},{"column":-2,"row":1},{"column":-3,"row":2},{"column":-3,"row":3},`
  + `{"column":-2,"row":2},{"column":-2,"row":3},{"column":-1,"row":2},{"column":-1,"row":3},`
  + `{"column":0,"row":3},{"column":1,"row":2},{"column":1,"row":3},{"column":2,"row":3},`
  + `{"column":2,"row":2},{"column":3,"row":1},{"column":3,"row":0},{"column":3,"row":-1},`
  + `{"column":2,"row":-1},{"column":1,"row":-1},{"column":0,"row":-1}`
  + `]},"membrane":21,"gifts":[],`
  + `"choices":["crown_them","nod","eat_the_speaker","tiptoe","link_up"]}`

// `moth_biter` with FOREVER down and right, as it was saved once the moth had rescued it.
fn old_rescued_save() -> Text {
  json.encode(played(Tale(), moth_biter.moves() + [:swallow(:down_right)]))
    .replace(`"tiptoe"]`, `"tiptoe","look_up"],"ending":"moon"`)
}

// Opens a save that was made by these moves and one more, with a step for each.
fn page_with_old_save(saved: Str, moves: [Move]) -> BrowserTab {
  steps = List.filled_by(moves.size + 1, count => played(Tale(), moves[..count]))
  tab = page_resumed([])
  tab.store(:local, "tale", saved)
  tab.store(
    :local,
    "steps",
    json.fill(`{"tale":0,"steps":?}`, steps).replace(`"tale":0`, `"tale":` + saved),
  )
  tab.reload()
  tab
}

test "an old save opens with no steps, and an ending that's undone after a reload stays found" {
  set_time_limit(120s)
  tab = open_tab("/")
  tab.store(:local, "tale", old_save)
  tab.reload()
  expect shown_word_count(tab) == 12 and tab.is_disabled("Undo")

  jammed = tab.screen()
  tab.click(offer("Let go, with dignity"))
  tab.reload()
  tab.click("Undo")
  expect tab.screen() == jammed.replace("[Redo, disabled]", "[Redo]")
  tab.click("Endings")
  expect tab.texts(css(".found dt")) == ["The Setting Down"]
}

test "an old save that linked arms with foes opens with its steps, and can't do it again" {
  set_time_limit(120s)
  tab = page_with_old_save(old_linked_save, speaker_eater.moves())
  expect shown_word_count(tab) == 27 and shown_stretch(tab) == "19 of 21"
  expect shown_standings(tab)[0] == "Rotifers: foes at −2" and not tab.is_visible(apology)

  tab.click("Swallow PLEASE left")
  tab.reload()
  expect shown_word_count(tab) == 28
  for _ in 0..2 { tab.click("Undo") }
  expect shown_stretch(tab) == "19 of 22"
  expect tab.is_disabled(card("Link arms with the gutter"))
}

test "Redo stops short of linking arms with foes, and forgets what followed it" {
  set_time_limit(120s)
  tab = page_with_old_save(old_linked_save, speaker_eater.moves())
  if each(false, true) {
    for control in ["Swallow PLEASE left", "Undo"] { tab.click(control) }
    expect tab.is_enabled("Redo")
  }

  tab.click("Undo")
  expect shown_stretch(tab) == "19 of 22" and tab.is_disabled("Redo")
  waiting = tab.screen()
  tab.press("ctrl+shift+z")
  expect tab.screen() == waiting

  for _ in 0..19 { tab.click("Undo") }
  expect shown_word_count(tab) == 11 and shown_stretch(tab) == "15 of 18"
  for _ in 0..19 { tab.click("Redo") }
  expect shown_stretch(tab) == "19 of 22" and tab.is_disabled("Redo")
  expect tab.texts(css(".scene h3")) == ["The Flood"] and tab.is_visible("Show answers")
}

test "an old save that was rescued by a foe keeps its ending" {
  tab = page_resumed([])
  tab.store(:local, "tale", old_rescued_save())
  tab.reload()
  expect tab.texts(css(".finale .book")) == ["An ending · The Assumption"]
  expect shown_standings(tab)[1] == "Moth: a foe at −3"
  expect tab.has_text(css(".finale"), "she had foreseen herself saving a foe")
}

test "Redo doesn't put back a rescue by a foe" {
  tab = page_with_old_save(old_rescued_save(), moth_biter.moves() + [:swallow(:down_right)])
  tab.click("Undo")
  expect tab.is_disabled(card("Wait to be rescued")) and tab.is_disabled("Redo")
}
