import test_tabs { css, open_blank_tab, open_tab }
import ./helpers {
  card, control_for, controls_of, offer, page_fed, page_resumed, shown_beliefs, shown_membrane,
  shown_prompt, shown_word_count,
}
import ./rules/helpers as tales {
  all_but_last, allowed_moves, is_jammed_by_model, moth_jam, played, scraper, speaker_eater,
  taut_games, until, until_word,
}
import ./rules/sentence
import ./rules/tale { Move, Tale }
import ./rules/walkthroughs { Walkthrough, moves_to }
import ./story/scenes

with test_tabs

test "the README's first game goes just as it's shown" {
  tab = open_tab("/")
  expect tab.texts(css(".spot")) == ["Swallow"]
  tab.click("Swallow YOU")
  for word in ["ARE", "THE", "ONE"] { tab.click("Swallow {word} right") }
  expect shown_membrane(tab) == "Stretched 9 of 14: supple"

  tab.click("Swallow MILLIONTH down and left")
  tab.click(css(".spot.gains[aria-label='Swallow CUSTOMER left']"))
  expect shown_beliefs(tab) == ["THE CUSTOMER"]

  for word in ["TO", "WIN"] { tab.click("Swallow {word} left") }
  expect shown_beliefs(tab) == ["THE CUSTOMER", "TO YOU", "YOU WIN"]
  expect tab.texts(css(".scene h3")) == ["The Toll of the Rotifers"]

  tab.click(offer("Tell them that they win"))
  expect shown_membrane(tab) == "Stretched 11 of 18: supple"
}

test "a place that would burst you says so, and asks before it does" {
  tab = open_tab("/")
  tab.click("Swallow YOU")
  for word in ["ARE", "THE", "ONE", "MILLIONTH", "CUSTOMER"] { tab.click("Swallow {word} right") }
  expect tab.texts(css(".spot")) == ["BURSTS", "BURSTS", "+1", "+1", "BURSTS"]

  tab.click("Swallow TO right")
  expect tab.is_visible("That would stretch the membrane to 15, when it could bear only 14.")
  tab.click("Hold together")
  expect shown_word_count(tab) == 6

  tab.click("Swallow TO right")
  tab.click("Burst anyway")
  expect tab.count(css(".spot")) == 0
}

test "a move is marked and forecast as jamming exactly when it would leave the amoeba jammed" {
  set_time_limit(120s)
  moves = all_but_last(each(taut_games()))
  (now, tab) = (played(Tale(), moves), page_resumed(moves))
  for move in allowed_moves(now).filter(it => it is not :let_go | :divide) {
    if move is :tug(word, _) { tab.click("Pick up {sentence.spell(word)}") }
    control = if move is :choose(choice) {
      card(scenes.answer(choice).title)
    } else {
      control_for(move, now.coil.end())
    }

    jams = is_jammed_by_model(played(now, [move]))
    expect tab.texts(control)[0].lower_ascii().contains("jam") == jams
    tab.focus(control)
    expect shown_prompt(tab).contains("This would jam you.") == jams
    tab.press("escape")
  }
}

test "a double click can't accept the warning that its first half opened" {
  set_time_limit(120s)
  tab = page_fed([:right, :right, :right, :down_right, :down_right])
  tab.resize(1400, 900)
  place = tab.bounding_box("Swallow TO right")
  tab.double_click("Swallow TO right")
  expect tab.is_visible("This will burst you")

  // This only shows anything if the button really did open under the pointer.
  button = tab.bounding_box("Burst anyway")
  expect button.x < place.x + place.width / 2.0 < button.x + button.width
  expect button.y < place.y + place.height / 2.0 < button.y + button.height
}

test "holding a key on any control does just what pressing it once does" {
  set_time_limit(120s)

  // These have a place that would burst you, and an encounter's answers.
  moves = each(until_word(moves_to(:burst), "CUSTOMER"), until(moves_to(:ring), :toll))
  key = each("enter", "space")
  for control in controls_of(page_resumed(moves)) {
    (pressed, held) = (page_resumed(moves, browser: "once"), page_resumed(moves, browser: "held"))
    pressed.press_in(control, key)
    held.focus(control)
    held.key_down(key)
    for _ in 0..3 { held.key_repeat(key) }
    held.key_up(key)
    expect held.screen() == pressed.screen()
    for tab in [pressed, held] { tab.close() }
  }
}

test "the guide is there at the start, and can be asked for later" {
  tab = open_tab("/")
  expect tab.is_visible(css(".guide"))
  tab.click("Swallow YOU")
  expect not tab.is_visible(css(".guide"))
  tab.click("How to play")
  expect tab.is_visible(css("dialog .guide"))
  expect tab.has_text(css("dialog .guide"), "At 2 or more they're friends")
  expect tab.has_text(css("dialog .guide"), "Redo puts it back")
  expect tab.has_text(css("dialog dl"), "Put a move back")
}

test "on any screen, every dialog opens at its heading, and closes by its button or by Escape" {
  set_time_limit(120s)
  (opener, closer, endings) = each(
    ("How to play", "Close", `[]`),
    ("Endings", "Close", `[]`),
    ("Endings", "Close", `["full_stop","telling"]`),
    ("Start over", "Keep going", `[]`),
    ("Swallow TO right", "Hold together", `[]`),
  )
  tab = page_resumed(until_word(moves_to(:burst), "CUSTOMER"))
  tab.store(:local, "endings", endings)
  for (width, height) in [(390, 700), (844, 390), (375, 553), (320, 568), (320, 240), (1400, 800)] {
    tab.resize(width, height)
    for uses_escape in [false, true] {
      tab.press_in(opener, "enter")
      (frame, heading) = (tab.bounding_box(css("dialog")), tab.bounding_box(css("dialog h2")))
      expect max(frame.y, 0.0) <= heading.y
      expect heading.y + heading.height <= min(frame.y + frame.height, F64(height))

      if uses_escape { tab.press("escape") } else { tab.click(closer) }
      expect tab.count(css("dialog")) == 0
    }
  }
}

test "the coil, the beliefs and the membrane stay on a phone's screen as the story scrolls" {
  set_time_limit(120s)
  tab = page_resumed(until(moves_to(:ring), :corner))
  tab.resize(375, 667)
  tab.scroll_by(css("#story"), 0.0, 2000.0)
  expect shown_word_count(tab) == 30 and not tab.overflows_horizontally(css("html"))

  story_top = tab.bounding_box(css("#story")).y
  for part in tab.bounding_boxes(css(".word, .membrane, .gauge p, .standings li, .beliefs li")) {
    expect part.x >= 0.0 and part.x + part.width <= 375.0
    expect part.y >= 0.0 and part.y + part.height <= story_top
  }
}

test "on a phone, the title and all five buttons fit on one line, with or without touch" {
  set_time_limit(120s)
  tab = open_blank_tab()
  if each(false, true) { tab.add_touch_screen() }
  tab.visit("/")
  tab.resize(390, 800)
  title = tab.bounding_box(css(".masthead h1"))
  expect title.x >= 0.0 and title.height < 20.0
  expect not tab.overflows_horizontally(css(".masthead h1"))

  var edge = title.x + title.width
  for label in ["Undo", "Redo", "Start over", "Endings", "How to play"] {
    button = tab.bounding_box(label)
    expect button.x >= edge - 0.1 and button.width >= 32.0
    expect button.y <= title.y and title.y + title.height <= button.y + button.height
    edge = button.x + button.width
  }

  expect edge <= 390.0
}

// This meets the flood with thirteen beliefs.
const zealot = Walkthrough {
  folds: "↙↖↖↗↘→↘↗↘↘←←↙←↖↙↖←↙→↘↘→→↖←",
  answers: [:crown_them, :greet_her, :console_them, :love_her],
}

test "many beliefs don't push the story off a small phone" {
  set_time_limit(120s)
  tab = page_resumed(zealot.moves())
  tab.resize(320, 568)
  expect tab.count(css(".beliefs li")) == 13 and tab.bounding_box(css("#story")).y < 468.0
}

// At the flood, a foe closes one answer, and two would put the next encounter out of reach.
const threadbare = Walkthrough {
  folds: "←↙↙↘↗↗→↙↙→↗↗↖↖←←↙↙↖↗↗→→→↘↘",
  answers: [:toast_them, :eat_her, :console_them, :tiptoe],
}

test "on a phone, one tap shows every answer, with the coil still showing" {
  set_time_limit(120s)
  moves = each(
    until(moves_to(:telling), :toll),
    until(moves_to(:telling), :prophecy),
    until(moves_to(:telling), :parliament),
    until(moves_to(:telling), :despair),
    until(moves_to(:regulars), :corner),
    speaker_eater.moves(),
    zealot.moves(),
    until(moth_jam.moves(), :prophecy),
    scraper.moves(),
    threadbare.moves(),
  )
  tab = page_resumed(moves)
  tab.resize(390, 800)

  // The answers may be below what's being read, or above it.
  for distance in [0.0, 2000.0] {
    tab.scroll_by(css("#story"), 0.0, distance)
    button = tab.bounding_box("Show answers")
    story = tab.bounding_box(css("#story"))
    expect button.y + button.height <= story.y and button.height >= 24.0

    tab.tap("Show answers")
    for answer in tab.bounding_boxes(css(".answers .offer")) {
      expect story.y <= answer.y and answer.y + answer.height <= 800.0
    }

    for word in tab.bounding_boxes(css(".word")) {
      expect 0.0 <= word.y and word.y + word.height <= story.y
    }
  }
}

test "Show answers is there only while some are waiting, and takes the keyboard to them" {
  tab = page_resumed(until(moves_to(:let_go), :toll))
  tab.press_in("Show answers", "enter")
  expect tab.is_focused(css(".answers"))
  tab.click(card("Shove through the wheels"))
  expect not tab.is_visible("Show answers")
}

test "in any window, the picture and the story have room, and no forecast moves the picture" {
  set_time_limit(120s)
  (moves, last_place) = each(
    (zealot.moves(), "Swallow FOREVER left"),
    (until(moves_to(:telling), :parliament), "Swallow FREE up and left"),
  )
  tab = page_resumed(all_but_last(moves))

  // This brings news of a belief, which takes room too.
  tab.press_in(last_place, "enter")
  expect tab.has_text(css(".news"), "!")
  for (width, height) in [
    (320, 568), (375, 553), (390, 664), (568, 320), (640, 360), (667, 331), (844, 340), (600, 620),
    (768, 1024), (800, 600), (1024, 600), (1400, 800),
  ] {
    tab.resize(width, height)
    tab.focus("Undo")
    (picture, story) = (tab.bounding_box(css(".stage")), tab.bounding_box(css("#story")))
    expect picture.height >= 0.35 * F64(height) and story.y <= F64(height - 100)
    for part in tab.bounding_boxes(
      css(".stage, .gauge p, .ticks, .standings, .beliefs li, .news, #story")
    ) {
      expect part.x >= 0.0 and part.x + part.width <= F64(width)
      expect part.y >= 0.0 and part.y + part.height <= F64(height)
    }

    for control in controls_of(tab).filter(it => not it.starts_with("Pick up")) {
      tab.focus(control)
      expect tab.bounding_box(css(".stage")) == picture
    }
  }
}

test "pressing things at random never breaks the page" {
  set_time_limit(120s)
  life = moves_to(:telling)
  opening = each(List<Move>(), until(life, :toll), until(life, :parliament), until(life, :flood))
  page_resumed(opening).run_random_steps(60)
}
