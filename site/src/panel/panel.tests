import test_tabs { BrowserTab, css }
import ../helpers { offer, page_fed }
import ../rules/helpers as tales { to_the_toll }

with test_tabs

// How far the story's first line is below the top of its frame, which falls as it's scrolled.
fn first_line_depth(tab: BrowserTab) -> F64 {
  [frame, text] = tab.bounding_boxes(css("#story, .telling")) else panic("a part is missing")
  text.y - frame.y
}

test "an answer, a swallow or its Undo brings the story back to its top, and a tug doesn't" {
  set_time_limit(120s)
  tab = page_fed(to_the_toll)
  tab.resize(390, 800)
  top = first_line_depth(tab)
  steps: List<(List<Text>, F64, Text)> = [
    (["Pick up WIN", "Tug WIN down and right"], 120.0, "Book I · The Annunciation"),
    ([offer("Shove through the wheels")], 0.0, "Book I · The Annunciation"),
    (["Swallow NOTHING right"], 0.0, "Book II · The Abyss"),
    (["Undo"], 0.0, "Book I · The Annunciation"),
  ]
  for (controls, scrolled, book) in steps {
    tab.scroll_by(css("#story"), 0.0, 120.0 - (top - first_line_depth(tab)))
    expect top - first_line_depth(tab) == 120.0

    for control in controls { tab.click(control) }
    expect top - first_line_depth(tab) == scrolled and tab.texts(css(".book")) == [book]
  }
}
