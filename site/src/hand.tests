import json
import test_tabs { BrowserTab, css, open_tab, wait }
import ./helpers {
  drawn_at, move_to_chromium, page_fed, page_resumed, shown_beliefs, shown_membrane, shown_prompt,
  shown_recital, shown_word_count,
}
import ./rules/helpers as tales { fed, taut_line, to_the_toll, until_word, walled_in }
import ./rules/walkthroughs { moves_to }

with test_tabs

// Presses on a word, and moves the pointer this many cells without letting go.
fn start_dragging(tab: BrowserTab, spelling: Str, across: F64, down: F64) {
  tab.set_frame_rate(2)
  wait(2s)
  word = drawn_at(tab, spelling)
  scale = (drawn_at(tab, "ARE").x - drawn_at(tab, "YOU").x) / camera.cell_width
  tab.point_at(css("#coil"), word.x, word.y)
  tab.pointer_down()
  (x, y) = (across * camera.cell_width * scale, down * camera.cell_height * scale)
  tab.point_at(css("#coil"), word.x + x, word.y + y)
}

test "a tug does what its forecast said, and Undo takes it back" {
  tab = page_fed(to_the_toll)
  tab.click("Pick up WIN")
  tab.hover("Tug WIN down and right")
  expect shown_prompt(tab) == "Stretch 12 of 14. Lose YOU WIN."

  tab.click("Tug WIN down and right")
  expect shown_beliefs(tab) == ["THE CUSTOMER", "TO YOU"]
  expect shown_membrane(tab) == "Stretched 12 of 14: sheer"
  expect tab.texts(css(".news")) == ["Lapsed: YOU WIN."]

  tab.click("Undo")
  expect shown_beliefs(tab) == ["THE CUSTOMER", "TO YOU", "YOU WIN"]
}

test "a word is put down by pressing it again, by Escape, or by an Undo that removes it" {
  tab = page_fed([:right, :right])
  tab.click("Pick up THE")
  expect tab.is_visible("Tug THE right") and not tab.is_visible("Swallow ONE right")
  tab.click("Pick up THE")
  expect tab.is_visible("Swallow ONE right")

  tab.click("Pick up THE")
  tab.press("escape")
  expect tab.is_visible("Swallow ONE right")

  tab.click("Pick up THE")
  tab.press("ctrl+z")
  expect tab.is_visible("Swallow THE right")
}

test "a click on the empty glass puts a word down" {
  tab = page_fed([:right, :right])
  tab.click("Pick up THE")
  expect shown_prompt(tab) == "Choose where to tug THE, or press it again to put it down."
  tab.point_at(css("#coil"), 60.0, 300.0)
  tab.pointer_down()
  tab.pointer_up()
  expect shown_prompt(tab) == "Choose a place for ONE. Its number is how much that stretches you."
}

test "the keyboard alone can tug a word" {
  tab = page_fed([:right, :right])
  tab.press_in("Pick up YOU", "enter")
  expect tab.is_focused("Tug YOU down and right")
  tab.press("enter")
  expect tab.is_visible("Swallow ONE right")
}

test "holding Enter on a word only picks it up" {
  tab = page_fed([:right, :right])
  tab.focus("Pick up YOU")
  tab.key_down("enter")
  for _ in 0..3 { tab.key_repeat("enter") }
  expect shown_recital(tab) == "YOU ARE THE" and tab.is_focused("Tug YOU down and right")
}

test "a word that's walled in says that it's pinned" {
  tab = page_fed(walled_in)
  expect shown_prompt(tab).starts_with("There's no safe room")
  tab.click("Pick up TO")
  expect shown_prompt(tab).starts_with("TO is pinned.") and tab.count(css(".spot")) == 0
}

test "until a drag is released, the prompt says that the sentence trails after its word" {
  set_time_limit(120s)
  tab = page_fed([:right, :right])
  start_dragging(tab, "THE", -0.5, 1.0)
  expect tab.stored(:local, "tale") == json.encode(fed([:right, :down_right]))
  expect shown_prompt(tab) == "The sentence trails after THE."
  tab.pointer_up()
  expect shown_prompt(tab).starts_with("Choose a place for ONE.")
}

test "the left button can drag, and the middle and the right ones can't" {
  expect [0, 1, 2].map(button => can_drag_with(PointerEvent { button })) == [true, false, false]
}

// A test can't hold the right button down. But if its press took hold of a word, that would end the
// finger's drag.
test "the right button takes hold of no word" {
  set_time_limit(120s)
  tab = page_fed([:right, :right])
  tab.set_frame_rate(2)
  wait(2s)
  word = drawn_at(tab, "THE")
  tab.finger_down(css("#coil"), word.x, word.y)
  tab.finger_move(css("#coil"), word.x - 97.0, word.y + 119.0)
  expect shown_prompt(tab) == "The sentence trails after THE."
  tab.right_click("Pick up YOU")
  expect shown_prompt(tab) == "The sentence trails after THE."
}

test "a drag of several cells refolds the coil, and is taken back as one move" {
  set_time_limit(120s)
  tab = page_fed(to_the_toll)
  start_dragging(tab, "WIN", 1.0, 2.0)
  tab.pointer_up()

  // The second tug hauls TO away from YOU, and CUSTOMER away from THE.
  expect shown_beliefs(tab).is_empty() and shown_membrane(tab) == "Stretched 13 of 14: a soap film"
  expect tab.count(css(".word[aria-pressed=true]")) == 0

  tab.click("Undo")
  expect shown_beliefs(tab) == ["THE CUSTOMER", "TO YOU", "YOU WIN"]
}

test "a drag is still one step after a reload" {
  set_time_limit(120s)
  tab = page_fed(to_the_toll)
  start_dragging(tab, "WIN", 1.0, 2.0)
  tab.pointer_up()
  tab.reload()
  expect shown_beliefs(tab).is_empty()
  tab.click("Undo")
  expect shown_beliefs(tab) == ["THE CUSTOMER", "TO YOU", "YOU WIN"]
  tab.click("Undo")
  expect shown_word_count(tab) == 7
}

test "Redo puts back a whole drag as one step" {
  set_time_limit(120s)
  tab = page_fed([:right, :right, :right])
  straight = tab.stored(:local, "tale")
  expect shown_membrane(tab) == "Stretched 9 of 14: supple"

  start_dragging(tab, "ONE", -0.5, 1.0)
  wait(2s)
  (are, the) = (drawn_at(tab, "ARE"), drawn_at(tab, "THE"))
  tab.point_at(css("#coil"), (are.x + the.x) / 2.0, drawn_at(tab, "ONE").y)
  tab.pointer_up()
  folded = json.encode(fed([:right, :right, :down_left]))
  expect tab.stored(:local, "tale") == folded

  for (button, saved, stretch) in [
    ("Undo", straight, 9),
    ("Redo", some(folded), 8),
    ("Undo", straight, 9),
  ] {
    tab.click(button)
    expect tab.stored(:local, "tale") == saved
    expect shown_membrane(tab) == "Stretched {stretch} of 14: supple"
  }
}

test "a drag forgets what was waiting for Redo" {
  set_time_limit(120s)
  tab = page_fed([:right, :right, :right])
  tab.click("Undo")
  start_dragging(tab, "THE", -0.5, 1.0)
  tab.pointer_up()
  expect tab.stored(:local, "tale") == json.encode(fed([:right, :down_right]))
  expect tab.is_disabled("Redo")
}

test "Redo puts down a word in hand, but only if there's a step to put back" {
  tab = page_fed([:right, :right])
  tab.click("Undo")
  tab.click("Pick up YOU")
  tab.press("ctrl+shift+z")
  expect shown_prompt(tab).starts_with("Choose a place for ONE.")

  tab.click("Pick up YOU")
  tab.press("ctrl+shift+z")
  expect shown_prompt(tab) == "Choose where to tug YOU, or press it again to put it down."
}

test "another tab hears of an Undo that changes nothing, after a drag there and back" {
  set_time_limit(120s)
  tab = page_resumed(until_word(moves_to(:burst), "ARE"))
  saved = tab.stored(:local, "tale")
  start = drawn_at(tab, "ARE")
  start_dragging(tab, "ARE", -0.5, 1.0)
  tab.point_at(css("#coil"), start.x, start.y)
  tab.pointer_up()
  expect tab.stored(:local, "tale") == saved and tab.is_enabled("Undo")

  open_tab("/").click("Undo")
  expect tab.is_disabled("Undo")
}

test "a drag there and back can be put back, unless another tab has undone a step since" {
  set_time_limit(120s)
  tab = page_resumed(until_word(moves_to(:burst), "ARE"))
  start = drawn_at(tab, "ARE")
  for _ in 0..2 {
    start_dragging(tab, "ARE", -0.5, 1.0)
    tab.point_at(css("#coil"), start.x, start.y)
    tab.pointer_up()
  }

  (saved, steps) = (tab.stored(:local, "tale"), tab.stored(:local, "steps"))
  tab.click("Undo")
  expect tab.stored(:local, "steps") != steps
  tab.click("Redo")
  expect tab.stored(:local, "steps") == steps

  tab.click("Undo")
  open_tab("/").click("Undo")
  expect tab.stored(:local, "tale") == saved and tab.is_disabled("Redo")
}

test "the keys still work once the button that was pressed is disabled" {
  set_time_limit(120s)
  tab = page_fed([])

  // Only a real browser decides where the focus goes.
  move_to_chromium(tab)
  tab.click("Undo")
  tab.press("ctrl+shift+z")
  expect shown_word_count(tab) == 1

  tab.click("Undo")
  tab.click("Redo")
  tab.press("ctrl+z")
  expect shown_word_count(tab) == 0
}

test "a drag stops short of bursting, and says why" {
  set_time_limit(120s)
  tab = page_fed(taut_line + [:down_left])
  start_dragging(tab, "TO", 1.5, 3.0)
  expect shown_prompt(tab) == "Stretch 15 of 14. This would burst you."
  tab.pointer_up()
  expect shown_membrane(tab) == "Stretched 14 of 14: a rumor"

  // A drag that moved nothing counts as a press, so the word's places are left on show.
  expect shown_prompt(tab) == "Choose where to tug TO, or press it again to put it down."
}

test "a drag that pulls the coil taut leaves no warning behind" {
  set_time_limit(120s)
  tab = page_fed([:right, :right, :right, :right, :down_left, :left])
  start_dragging(tab, "TO", 2.5, 5.0)
  expect shown_prompt(tab) == "Stretch 15 of 14. This would burst you."
  tab.pointer_up()
  expect not shown_prompt(tab).contains("burst")
}

test "an Undo in the middle of a drag ends it" {
  set_time_limit(120s)
  tab = page_fed(to_the_toll)
  start_dragging(tab, "WIN", 0.5, 1.0)
  expect shown_beliefs(tab).size == 2
  tab.press("ctrl+z")
  tab.point_at(css("#coil"), 300.0, 600.0)
  tab.pointer_up()
  expect shown_beliefs(tab).size == 3
}

test "a finger's drag that the browser cancels keeps its tugs, and lets go of the word" {
  set_time_limit(120s)
  tab = page_fed(to_the_toll)
  tab.set_frame_rate(2)
  wait(2s)
  word = drawn_at(tab, "WIN")
  tab.finger_down(css("#coil"), word.x, word.y)
  tab.finger_move(css("#coil"), word.x + 75.0, word.y + 92.0)
  expect tab.count(css(".word[aria-pressed=true]")) == 1

  tab.cancel_touch()
  expect shown_beliefs(tab) == ["THE CUSTOMER", "TO YOU"]
  expect tab.count(css(".word[aria-pressed=true]")) == 0
  tab.tap("Pick up YOU")
  expect tab.is_visible("Tug YOU left")
}

test "a shaky press on a word that's still coming down from the sign only picks it up" {
  set_time_limit(120s)
  tab = page_fed([])
  tab.set_frame_rate(10)
  wait(1s)
  tab.click("Swallow ARE down and right")
  wait(100ms)
  word = drawn_at(tab, "ARE")
  tab.point_at(css("#coil"), word.x, word.y)
  tab.pointer_down()
  tab.point_at(css("#coil"), word.x + 2.0, word.y)
  tab.pointer_up()
  expect shown_prompt(tab) == "Choose where to tug ARE, or press it again to put it down."
}

test "a press that barely moves never refolds the coil, whenever it comes" {
  set_time_limit(120s)
  tab = page_resumed(until_word(moves_to(:burst), each("YOU", "ONE")))
  tab.set_frame_rate(10)
  for (delay, x, y) in [(100ms, 4.0, 0.0), (200ms, 0.0, -4.0), (300ms, -3.0, 3.0), (1s, 3.0, 3.0)] {
    tab.press_in(css(".spot[aria-label$='down and right']"), "enter")
    saved = tab.stored(:local, "tale")
    wait(delay)
    word = helpers.pose_of(tab, css(".word.newest"))
    tab.point_at(css("#coil"), word.x, word.y)
    tab.pointer_down()
    tab.point_at(css("#coil"), word.x + x, word.y + y)
    tab.pointer_up()
    expect tab.stored(:local, "tale") == saved
    tab.press("ctrl+z")
    wait(1s)
  }
}

test "dragging a word over the story doesn't take the amoeba out of the picture" {
  set_time_limit(120s)
  tab = page_resumed(until_word(moves_to(:burst), "ARE"))
  start_dragging(tab, "ARE", 4.0, 0.0)
  wait(2s)
  expect drawn_at(tab, "YOU").x < camera.width
}

test "a drag follows the pointer toward every edge and corner, and every word stays in sight" {
  set_time_limit(120s)
  (newest, spelling) = each(("YOU", "YOU"), ("THE", "YOU"), ("CUSTOMER", "CUSTOMER"))
  swallows = until_word(moves_to(:burst), newest)
  tab = page_resumed(swallows)
  tab.set_frame_rate(1)
  start = drawn_at(tab, spelling)
  tab.point_at(css("#coil"), start.x, start.y)
  tab.pointer_down()
  for (x, y) in [
    (1400, 400), (1400, 900), (500, 900), (1, 900), (1, 400), (1, 1), (500, 1), (1400, 1),
  ] {
    tab.point_at(css("#coil"), camera.glass.x, camera.glass.y)
    wait(2s)
    pointer = Pose { x: F64(x), y: F64(y) }
    gap = drawn_at(tab, spelling).distance(pointer)
    tab.point_at(css("#coil"), pointer.x, pointer.y)
    wait(2s)

    // A longer coil may lie in its own way.
    if newest == "YOU" { expect drawn_at(tab, spelling).distance(pointer) < gap }
    for word in sentence.span(0, swallows.size) {
      pose = drawn_at(tab, sentence.spell(word))
      expect 57.0 * pose.size < pose.x < camera.width - 57.0 * pose.size
      expect 22.0 * pose.size < pose.y < camera.height - 22.0 * pose.size
    }
  }
}
