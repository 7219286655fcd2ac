import test_tabs { BrowserTab, css, open_blank_tab, wait }
import ../helpers { drawn_at }

with test_tabs

fn drawing(tab: BrowserTab) -> (Pose, Pose, Text?) {
  (drawn_at(tab, "YOU"), drawn_at(tab, "ARE"), tab.attribute(css(".membrane"), "d"))
}

fn page_with_two_words(reduces_motion: Bool) -> BrowserTab {
  tab = open_blank_tab()
  tab.set_reduced_motion(reduces_motion)
  tab.set_frame_rate(10)
  tab.visit("/")
  for control in ["Swallow YOU", "Swallow ARE right"] { tab.click(control) }
  tab
}

test "with reduced motion, a word is in its place by the next frame, and then nothing moves" {
  set_time_limit(120s)
  tab = page_with_two_words(true)
  wait(100ms)
  at_once = drawing(tab)
  (you, are, _) = at_once
  expect are.y == you.y and (are.x - you.x - camera.cell_width * you.size).abs() < 0.2

  wait(2s)
  expect drawing(tab) == at_once
}

test "otherwise the membrane keeps moving, even once the words have come to rest" {
  tab = page_with_two_words(false)
  wait(5s)
  (you, are, membrane) = drawing(tab)
  wait(2s)
  (later_you, later_are, later_membrane) = drawing(tab)
  expect later_you == you and later_are == are and later_membrane != membrane
}
