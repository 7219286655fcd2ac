import json
import test_tabs { BrowserTab, css, open_blank_tab, open_tab }
import ./rules/cell { Direction }
import ./rules/helpers { played }
import ./rules/sentence
import ./rules/tale { Move, Tale }
import ./stage/camera { Pose }
import ./story/scenes

// A page on which YOU has been swallowed, and then a word in each of these directions.
pub fn page_fed(directions: [Direction], browser: Str = "tab") -> BrowserTab {
  tab = open_tab("/", browser: browser)
  tab.click("Swallow YOU")
  for i, direction in directions {
    tab.click("Swallow {sentence.spell(i + 1)} {direction.label}")
  }

  tab
}

// The text of a part that the page has just one of.
fn text_of(tab: BrowserTab, selector: Literal) -> Text {
  [text] = tab.texts(css(selector)) else panic("there isn't just one {selector}")
  text
}

pub fn shown_prompt(tab: BrowserTab) -> Text { text_of(tab, ".prompt") }

pub fn shown_recital(tab: BrowserTab) -> Text { text_of(tab, ".recital") }

pub fn shown_word_count(tab: BrowserTab) -> Int { tab.count(css(".word")) }

pub fn shown_beliefs(tab: BrowserTab) -> List<Text> { tab.texts(css(".beliefs li")) }

pub fn shown_membrane(tab: BrowserTab) -> Text { text_of(tab, ".gauge p") }

// Just the gauge's figures, such as "13 of 14".
pub fn shown_stretch(tab: BrowserTab) -> Text {
  (figures, _) = shown_membrane(tab).cut(':')
  figures.strip_prefix("Stretched ") else panic("the gauge has no figures")
}

pub fn shown_standings(tab: BrowserTab) -> List<Text> { tab.texts(css(".standings li")) }

// Where a word is drawn, in the picture's units.
pub fn drawn_at(tab: BrowserTab, spelling: Str) -> Pose {
  pose_of(tab, css("[data-word={spelling}]"))
}

pub fn pose_of(tab: BrowserTab, target: Str) -> Pose {
  transform = tab.attribute(target, "transform") else panic("it has no place")
  (x, y) = transform.replace("translate(", "").cut(')').0.cut(',')
  size = transform.replace(")", "").cut_text("scale(").1?.to_float() else panic("no size")
  Pose { x: x.to_float() else panic("no x"), y: y?.to_float() else panic("no y"), size }
}

// The simulated browser has no layout, so a test that measures anything is run in Chromium instead.
pub fn move_to_chromium(tab: BrowserTab) { _ = tab.bounding_box("Undo") }

pub fn offer(label: Str) -> Text { css(".offer strong", text: label) }

pub fn card(label: Str) -> Text { css(".offer .plain", showing: label) }

pub fn open_answers(tab: BrowserTab) -> List<Text> {
  tab.texts(css(".answers button:enabled strong"))
}

// A target for each place, word and offer that can be pressed. `screen` writes a control as
// [Pick up YOU, on] or [Tug YOU left: +1].
pub fn controls_of(tab: BrowserTab) -> List<Text> {
  labels = tab.screen().split('[').list().map(part => "{part.cut(']').0.cut(',').0.cut(':').0}")
  labels.filter(label => label.cut(' ').0 is "Swallow" | "Tug" | "Pick")
    + tab.texts(css(".offer :enabled strong")).map(label => card(label))
}

// Makes these moves on a new page, by pressing the controls that a player would.
pub fn page_after(moves: [Move]) -> BrowserTab {
  tab = open_tab("/")
  tab.set_frame_rate(4)
  for i, move in moves {
    make_move(tab, move, moves[..i].count(earlier => earlier is :swallow(_)))
  }

  tab
}

pub fn make_move(tab: BrowserTab, move: Move, swallowed: Int) {
  if move is :tug(word, _) { tab.click("Pick up {sentence.spell(word)}") }
  tab.click(control_for(move, swallowed))
}

// Opens a saved tale in which these moves were made, which is much quicker than pressing them.
pub fn page_resumed(moves: [Move], browser: Str = "tab") -> BrowserTab {
  tab = open_blank_tab(browser: browser)
  tab.set_frame_rate(4)
  tab.store(:local, "tale", json.encode(played(Tale(), moves)))
  tab.visit("/")
  tab
}

pub fn control_for(move: Move, swallowed: Int) -> Text {
  match move {
    :swallow(_) if swallowed == 0 => "Swallow YOU"
    :swallow(direction) => "Swallow {sentence.spell(swallowed)} {direction.label}"
    :tug(word, direction) => "Tug {sentence.spell(word)} {direction.label}"
    :choose(choice) => offer(scenes.answer(choice).title)
    :let_go => offer("Let go, with dignity")
    :divide => offer("Divide in two")
  }
}

// Saved steps, with none of their rules, so that a test can tamper with them.
pub fn trail(tale: Tale, steps: List<Tale>) -> Text {
  json.fill(`{"tale":?,"steps":?}`, tale, steps)
}

pub const apology = "Your saved tale couldn't be read, so a new one has begun."

// What another tab might press at YOU ARE. All but the first two end just where they began.
pub fn errands() -> List<List<Text>> {
  [
    ["Undo"],
    ["Swallow THE right"],
    ["Swallow THE right", "Undo"],
    ["Undo", "Redo"],
    ["Undo", "Swallow ARE right"],
    ["Pick up ARE", "Tug ARE up and left", "Undo"],
    [offer("Let go, with dignity"), "Undo"],
    ["Start over", "Forget it", "Swallow YOU", "Swallow ARE right"],
  ]
}
