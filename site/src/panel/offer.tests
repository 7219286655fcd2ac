import random
import test_tabs { css }
import ../helpers {
  card, make_move, offer, open_answers, page_after, page_fed, page_resumed, shown_beliefs,
  shown_membrane, shown_prompt, shown_stretch,
}
import ../rules/helpers as tales {
  allowed_moves, almsgiver, martyr, moth_jam, played, straggler, to_the_toll, until, until_word,
}
import ../rules/tale { Tale }
import ../rules/walkthroughs { moves_to }

with test_tabs

test "answers open and close as the coil is refolded" {
  tab = page_fed(to_the_toll)
  others: List<Text> = [
    "Propose their health",
    "Ask to see the manager",
    "Shove through the wheels",
  ]
  expect open_answers(tab) == ["Tell them that they win"] + others
  expect tab.count(css(".spot")) == 0

  tab.click("Pick up WIN")
  tab.click("Tug WIN down and right")
  expect open_answers(tab) == others

  tab.click("Pick up WIN")
  tab.click("Tug WIN up and left")
  expect open_answers(tab) == ["Tell them that they win"] + others
}

test "an answer gives the membrane that it promised, once, even if it's clicked twice" {
  set_time_limit(120s)
  tab = page_fed(to_the_toll)
  expect tab.texts(css(".answers small")) == [4, 3, 3, 2, 1].map(amount => "Membrane +{amount}")
  tab.double_click(offer("Tell them that they win"))
  expect shown_membrane(tab) == "Stretched 11 of 18: supple"
  expect tab.has_text(css(".scene"), "The wheels stop.") and tab.is_visible("Swallow NOTHING left")
}

test "an answer that would burst you says so, and asks first" {
  tab = page_after(straggler.moves())
  expect tab.texts(css(".offer.bursts small")) == ["Membrane −2. This would burst you"]
  tab.click(offer("Claim her as part of the prize"))
  expect tab.is_visible("That would stretch the membrane to 15, when it could bear only 13.")
  tab.press("escape")
  expect shown_membrane(tab) == "Stretched 15 of 15: a rumor"
}

test "bracing against the flood is marked, and asks first, if it would burst you" {
  tab = page_resumed(until(moves_to(:lamp), :flood))
  expect tab.texts(css(".offer.bursts small")) == ["Membrane −4. This would burst you"]
  tab.click(offer("Hold on, believing nothing"))
  expect tab.is_visible("That would stretch the membrane to 20, when it could bear only 18.")

  tab.click("Burst anyway")
  tab.reload()
  expect shown_membrane(tab) == "Stretched 20 of 18: burst"
}

test "an answer that would jam you says so, and doesn't ask" {
  tab = page_resumed(until(moth_jam.moves(), :prophecy))
  expect tab.texts(css(".offer.jams small")) == ["Membrane −2. This would jam you"]
  tab.hover(offer("Claim her as part of the prize"))
  expect shown_prompt(tab) == "Stretch 13 of 13. This would jam you."
  tab.click(offer("Claim her as part of the prize"))
  expect shown_membrane(tab) == "Stretched 13 of 13: a rumor"
}

test "a gift costs the words that it says, and earns the membrane that it says" {
  tab = page_resumed(until(moves_to(:telling), :parliament))
  expect tab.texts(css(".answers small"))[0] == "Give 4 words, membrane +3"
  expect shown_stretch(tab).ends_with(" of 21")

  tab.click(offer("Set your first words free"))
  expect shown_stretch(tab).ends_with(" of 24")
  expect tab.texts(css(".recital .given")) == ["YOU", "ARE", "THE", "ONE"]
}

test "the keyboard can see which beliefs a gift would cost" {
  tab = page_resumed(until(moves_to(:telling), :parliament))
  tab.focus(css(".offer .plain", showing: "Set your first words free"))
  expect shown_prompt(tab) == "Stretch 15 of 24. Lose TO YOU, YOU WIN, WE ARE."
}

// The way to The Schism, with only the dividing left to do.
fn about_to_divide() -> List<Move> { until_word(moves_to(:divided), "HALF") }

test "a card names the beliefs that it would lose, with no pointer or focus on it" {
  (opening, price) = each(
    (almsgiver.moves(), "Lose ONE CUSTOMER, WE ARE"),
    (about_to_divide(), "Lose WIN EVERYTHING"),
  )
  expect page_resumed(opening).texts(css(".offer .price")) == ["{price}"]
}

test "as the coil is refolded, an open card names just the beliefs that pressing it loses" {
  set_time_limit(120s)
  (moves, label) = each(
    (almsgiver.moves(), "Set your first words free"),
    (martyr.moves(), "Set your first words free"),
    (until(moves_to(:telling), :despair), scenes.answer(:give_her_a_lamp).title),
    (about_to_divide(), "Divide in two"),
  )
  tab = page_resumed(moves)
  var told = played(Tale(), moves), dice = random.new(1)
  for _ in 0..12 {
    (price, before) =
      (tab.texts(card(label))[0].cut_text("Lose ").1.map(it => "{it}"), shown_beliefs(tab))
    var lost = List<Text>()
    if tab.is_enabled(card(label)) {
      tab.press_in(card(label), "enter")
      if tab.is_visible("Burst anyway") { tab.click("Burst anyway") }
      lost = before.filter(phrase => not shown_beliefs(tab).has(phrase))
      tab.click("Undo")
    }

    expect price == if lost.is_empty() { none } else { some(lost.join(", ")) }
    tugs = allowed_moves(told).filter(it => it is :tug(_, _) and not told.would_burst(it))
    tug = tugs[dice.below(tugs.size)]
    make_move(tab, tug, told.coil.end())
    told = played(told, [tug])
  }
}
