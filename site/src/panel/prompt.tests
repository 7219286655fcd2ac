import random
import test_tabs { BrowserTab, css }
import ../helpers { controls_of, make_move, page_after, page_resumed, shown_prompt }
import ../rules/encounter { Choice, Encounter }
import ../rules/helpers as tales {
  all_but_last, early_jam, flood_jam, is_jammed_by_model, played, taut_games, until, until_word,
}
import ../rules/instinct
import ../rules/tale { Move }
import ../rules/walkthroughs { moves_to }

with test_tabs

table Key | keys: Str {
  enter   | "enter"
  space   | "space"
  escape  | "escape"
  undo    | "ctrl+z"
}

// What the prompt says when the pointer has only just come to this control.
fn prompt_on_entering(tab: BrowserTab, control: Str) -> Text {
  tab.hover(css("h1"))
  tab.hover(control)
  shown_prompt(tab)
}

test "every control gives the keyboard the forecast that it gives the pointer" {
  set_time_limit(120s)
  life = moves_to(:telling)
  moves = each(
    [until_word(life, "CUSTOMER")]
      + [Encounter.toll, :parliament, :despair, :flood].map(meeting => until(life, meeting))
  )
  for control in controls_of(page_resumed(moves)).filter(it => not it.starts_with("Pick up")) {
    tab = page_resumed(moves, browser: "other")
    tab.focus(control)
    expect shown_prompt(tab) == prompt_on_entering(tab, control)
    tab.close()
  }
}

// Each press chooses a control by its number, and a key to press in it.
fn expect_fresh_forecast(presses: [(u8, Key)]) {
  tab = page_resumed(until_word(moves_to(:telling), "CUSTOMER"))
  for (choice, pressed) in presses {
    controls = controls_of(tab)
    if controls.is_empty() { break }
    tab.press_in(controls[Int(choice) % controls.size], pressed.keys)
    if tab.is_visible("Hold together") { tab.press("escape") }
  }

  shown = shown_prompt(tab)
  if controls_of(tab).first_where(control => tab.is_focused(control)) is some(focused) {
    expect shown == prompt_on_entering(tab, focused)
  } else {
    expect not shown.starts_with("Stretch") and not shown.starts_with("This would")
  }
}

test "after any keys, the forecast is that of the control with the focus" (
  presses: [(u8, Key); 6],
) {
  set_time_limit(120s)
  expect_fresh_forecast(presses)
}

test "a place that keeps the focus from a tug to a swallow forecasts the swallow" {
  choices: List<u8> = [94, 93, 94, 94, 0, 94]
  expect_fresh_forecast(choices.map(choice => (choice, Key.enter)))
}

test "a place that's still under the pointer forecasts its next move" {
  tab = page_resumed(until_word(moves_to(:burst), "MILLIONTH"))
  tab.click("Swallow CUSTOMER right")
  expect shown_prompt(tab) == "Stretch 15 of 14. This would burst you."
}

test "a tap leaves no forecast behind" {
  set_time_limit(120s)
  tab = page_resumed(until_word(moves_to(:burst), "MILLIONTH"))
  tab.tap("Swallow CUSTOMER right")
  expect shown_prompt(tab).contains("Choose a place for TO.")
}

test "an Undo back to the start leaves no forecast of a place that has gone" {
  tab = page_resumed([])
  tab.press_in("Swallow YOU", "enter")
  tab.press_in("Swallow ARE left", "ctrl+z")
  expect shown_prompt(tab) == "There is a word up there. Press Swallow."
}

test "the prompt says to drag only if some word can be, and always if that's the only way on" {
  set_time_limit(120s)
  var told = Tale(), dice = random.new(each(0..40))
  while told.ending is none {
    can_drag = told.coil.words().any(
      word => Direction.all.any(direction => told.safely_after(:tug(word, direction)) is not none)
    )
    says_drag = next_step(told).lower_ascii().contains("drag")
    expect can_drag or not says_drag

    moves = Direction.all.map(it => Move.swallow(it)) + Choice.all.map(it => Move.choose(it))
    onward = moves.filter_map(move => told.safely_after(move))
    if onward.is_empty() {
      expect says_drag == can_drag
      tugs = instinct.find_tugs(told, :make_room) else return
      if told.waiting_encounter() is not none { return }
      told = played(told, tugs)
    } else {
      told = onward[dice.below(onward.size)]
    }
  }
}

test "a jammed amoeba is told so, with just the ways out that it has" {
  set_time_limit(120s)
  (jam, has_steps, ways) = each(
    (flood_jam, true, "Undo, divide or let go."),
    (flood_jam, false, "Divide, or let go."),
    (early_jam, true, "Undo, or let go."),
    (early_jam, false, "You can still let go."),
  )
  tab = if has_steps { page_after(jam.moves()) } else { page_resumed(jam.moves()) }
  tab.reload()
  expect shown_prompt(tab) == "You're jammed: going on would burst you. {ways}"
}

fn expect_true_of_jams(tab: BrowserTab, told: Tale) {
  said = shown_prompt(tab).lower_ascii()
  expect said.contains("you're jammed") == is_jammed_by_model(told)
  if not is_jammed_by_model(told) { return }
  expect said.contains("undo") == tab.is_enabled("Undo")
  expect said.contains("divide") == told.allows(:divide) and said.contains("let go")
  expect not ["answer", "choose", "drag", "try"].any(advice => said.contains(advice))
  expect not tab.is_visible("Hint: how to make room")
}

test "the page says that you're jammed exactly when you are, whatever is in hand" {
  set_time_limit(120s)
  whole = each(taut_games())
  (moves, last) = (all_but_last(whole), whole[whole.size - 1])
  (before, told, tab) = (played(Tale(), moves), played(Tale(), whole), page_resumed(moves))
  expect_true_of_jams(tab, before)
  make_move(tab, last, before.coil.end())
  expect_true_of_jams(tab, told)
  for control in controls_of(tab).reversed() {
    if control.starts_with("Pick up") { tab.click(control) } else { tab.focus(control) }
    expect_true_of_jams(tab, told)
  }
}
