import test_tabs { BrowserTab, css, wait }
import ../helpers { drawn_at, page_fed, page_resumed, shown_beliefs, shown_membrane }
import ../rules/ending { Ending }
import ../rules/helpers as tales { to_the_toll }
import ../rules/walkthroughs { moves_to }

with test_tabs

test "the membrane is drawn thinner as it stretches" {
  tab = page_fed([:right, :right, :right])
  expect shown_membrane(tab) == "Stretched 9 of 14: supple"
  expect tab.attribute(css(".membrane"), "stroke-width") == "6"
  expect tab.count(css(".ticks span")) == 14 and tab.count(css(".ticks .used")) == 9
  expect tab.count(css(".taut")) == 0

  tab.click("Swallow MILLIONTH right")
  tab.click("Swallow CUSTOMER right")
  expect shown_membrane(tab) == "Stretched 13 of 14: a soap film"
  expect tab.attribute(css(".taut .membrane"), "stroke-width") == "2"
}

test "the thread joins the words in order, and each belief is drawn between its own words" {
  tab = page_fed(to_the_toll)
  wait(2s)
  in_order = "YOU ARE THE ONE MILLIONTH CUSTOMER TO WIN".split(' ')
    .list()
    .map(word => drawn_at(tab, word).point())
  expect tab.attribute(css(".thread.wide"), "points") == in_order.join(" ")

  expect shown_beliefs(tab) == ["THE CUSTOMER", "TO YOU", "YOU WIN"]
  expect tab.count(css("[data-belief]")) == 3 and tab.count(css(".word.believed")) == 5
  (you, win) = (drawn_at(tab, "YOU"), drawn_at(tab, "WIN"))
  expect tab.attribute(css("[data-belief='YOU WIN']"), "points") == "{you.point()} {win.point()}"
  expect win.x < you.x and win.y > you.y and you.distance(win) < you.distance(drawn_at(tab, "ARE"))
}

// Works out the beliefs as a player would, from the picture and the ledger, without the rules.
fn beliefs_by_eye(tab: BrowserTab) -> List<Text> {
  listed = tab.texts(css(".ledger dd"))
  var bodies = List<Text>()
  for i, heading in tab.texts(css(".ledger dt")) {
    if heading.starts_with("Inside") or heading.contains("half") { bodies.push(listed[i]) }
  }

  Belief.all
    .map(held => "{held.phrase}")
    .filter(phrase => bodies.any(body => is_drawn_together(tab, phrase, body)))
}

fn is_drawn_together(tab: BrowserTab, phrase: Str, body: Str) -> Bool {
  words = phrase.split(' ').list()
  if not words.all(word => body.split(' ').list().has(word)) { return false }
  for i in 1..words.size {
    (a, b) = (drawn_at(tab, words[i - 1]), drawn_at(tab, words[i]))
    if a.distance(b) > camera.cell_width * a.size + 1.0 { return false }
  }

  true
}

test "at every encounter, just the words that are drawn touching are beliefs, and open answers" {
  set_time_limit(120s)
  moves = moves_to(each(Ending.all.filter(outcome => outcome != :burst)))
  for i, move in moves {
    if move is not :choose(_) { continue }
    tab = page_resumed(moves[..i])
    seen = beliefs_by_eye(tab)
    expect shown_beliefs(tab) == seen

    needed = tab.texts(css(".offer .belief"))
    expect needed.size >= 3
    expect tab.texts(css(".offer :enabled .belief")) == needed.filter(phrase => seen.has(phrase))
    expect tab.texts(css(".offer .held")) == needed.filter(phrase => seen.has(phrase))
    tab.close()
  }
}

test "at every ending, the beliefs match the picture, and each word is drawn in a place of its own" {
  set_time_limit(120s)
  moves = moves_to(each(Ending.all))
  tab = page_resumed(moves)
  seen = beliefs_by_eye(tab)
  expect shown_beliefs(tab) == seen and tab.count(css("[data-belief]")) == seen.size

  swallowed = sentence.span(0, moves.count(move => move is :swallow(_)))
  poses = swallowed.map(word => drawn_at(tab, sentence.spell(word)))
  for word, pose in poses {
    expect 0.0 < pose.x < camera.width and 0.0 < pose.y < camera.height and pose.size > 0.3
    expect poses[..word].all(other => other.distance(pose) > 40.0 * pose.size)
    expect tab.attribute(css("[data-word={sentence.spell(word)}] .core"), "d") == neon.in_coil[word]
  }
}
