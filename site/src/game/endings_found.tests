// The saved list of the endings that have been found.
import json
import test_tabs { css, open_tab }
import ../helpers { offer, page_fed, page_resumed }
import ../rules/ending { Ending }

with test_tabs

test "an ending that was saved three times counts once" {
  tab = open_tab("/")
  tab.store(:local, "endings", `["sea","sea","ring","sea"]`)
  tab.click("Endings")
  expect tab.texts(css("dialog h2")) == ["2 of 10 endings found"]
  expect tab.texts(css(".found dt")) == ["The Ring", "The Sea"]
}

test "an unreadable list of endings counts as none found, with no notice" {
  tab = page_resumed([:swallow(:right)])
  shown = tab.screen()
  tab.store(:local, "endings", `["sea","moon","ri`)
  tab.reload()
  expect tab.screen() == shown
  tab.click("Endings")
  expect tab.texts(css("dialog h2")) == ["0 of 10 endings found"]
}

test "an ending that this version doesn't know doesn't cost the others" {
  tab = page_fed([])
  tab.store(:local, "endings", `["sea","sequel","ring"]`)
  tab.click(offer("Let go, with dignity"))
  expect tab.texts(css(".finale small")) == ["3 of 10 endings found"]
}

test "the endings found are just the saved ones and the new one, whatever else is in the list" (
  entries: List<(Ending?, Text)>,
) {
  names = entries.map(((outcome, stranger)) => "{outcome?.name else stranger}")
  tab = page_fed([])
  tab.store(:local, "endings", json.encode(names))
  tab.click(offer("Let go, with dignity"))
  tab.reload()
  tab.click("Endings")
  expect tab.texts(css(".found dt"))
    == Ending.all.filter(it => it == :let_go or names.has(it.name)).map(it => "{it.title}")
}
