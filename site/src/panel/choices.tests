import test_tabs { BrowserTab, css }
import ../helpers { card, offer, open_answers, page_fed, page_resumed, shown_stretch }
import ../rules/helpers as tales {
  denier, flood_jam, light_traveler, martyr, moth_biter, moth_jam, played, random_game, scraper,
  speaker_eater, toaster, until, until_word,
}
import ../rules/sentence
import ../rules/tale { Tale }
import ../rules/walkthroughs { moves_to }

with test_tabs

test "the omen counts down, and names only the words that have been swallowed" {
  tab = page_fed([:right, :right, :right, :down_left, :left])
  expect tab.texts(css(".omen h3")) == ["In 2 words: The Toll of the Rotifers"]
  expect tab.texts(css(".omen .belief")) == ["YOU ···", "··· YOU", "THE CUSTOMER", "ONE CUSTOMER"]
  expect tab.texts(css(".omen .held")) == ["THE CUSTOMER"]
}

test "the omen names the friends who'd help, and no belief whose answer a foe has closed" {
  tab = page_resumed(moth_biter.moves())
  expect tab.texts(css(".omen .belief")) == ["NEVER CLOSE", "YOU ARE LIGHT", "WE WIN", "FREE ···"]
  expect tab.texts(css(".omen .friends")) == ["Friends who'd help: the rotifers."]

  friendless = page_resumed(until_word(speaker_eater.moves(), "CLOSE"))
  expect friendless.texts(css(".omen .belief"))
    == ["NEVER CLOSE", "YOU ARE LIGHT", "LOVED ···", "FREE ···"]
  expect friendless.count(css(".omen .friends")) == 0

  expect page_resumed(until_word(moves_to(:regulars), "CLOSE")).texts(css(".omen .friends"))
    == ["Friends who'd help: the rotifers and the moth."]
}

test "the omen doesn't urge a belief whose words were given away, or name a friend too soon" {
  tab = page_resumed(until_word(moves_to(:telling), "LIGHT"))
  expect tab.texts(css(".omen .belief")) == ["LIGHT NEVER ···", "EVERYTHING ···", "FREE LIGHT"]
  expect tab.count(css(".omen .friends")) == 0
}

fn shown_omen(tab: BrowserTab) -> List<Text> { tab.texts(css(".omen h3, .omen p")) }

fn answers_marked_out_of_reach(tab: BrowserTab) -> List<Text> {
  tab.texts(css(".offer:has(.out-of-reach) strong"))
}

test "an omen that's out of reach gives the membrane that it needs, until that's undone" {
  tab = page_resumed(denier.moves())
  expect shown_stretch(tab) == "13 of 16"
  expect open_answers(tab)
    == ["Show her the void within", "Claim her as part of the prize", "Nod, as well as you can"]
  expect answers_marked_out_of_reach(tab) == ["Claim her as part of the prize"]
  tab.click(offer("Claim her as part of the prize"))
  expect shown_stretch(tab) == "13 of 14"
  omen: List<Text> = [
    "Out of reach: The Parliament of the Gutter",
    "It needs a membrane of 15, however tightly you fold, and yours is 14.",
  ]
  expect shown_omen(tab) == omen

  for place in ["Swallow NEVER right", "Swallow LOVED up and right"] { tab.click(place) }
  expect shown_omen(tab) == omen and tab.is_visible("Hint: how to make room")
  tab.reload()
  expect shown_omen(tab) == omen

  for _ in 0..3 { tab.click("Undo") }
  tab.click(offer("Nod, as well as you can"))
  expect shown_omen(tab)[0] == "In 4 words: The Parliament of the Gutter"
  expect tab.texts(css(".omen .belief")) == ["··· EVERYTHING", "YOU ARE ···", "··· ···"]
}

test "an encounter is in reach with just enough membrane, and out of it with one less" {
  earlier = page_resumed(until(scraper.moves(), :prophecy), browser: "earlier")
  expect shown_stretch(earlier) == "13 of 17"
  expect answers_marked_out_of_reach(earlier).is_empty()
  earlier.click(offer("Claim her as part of the prize"))
  expect shown_omen(earlier)[0] == "In 4 words: The Parliament of the Gutter"

  tab = page_resumed(scraper.moves())
  expect shown_stretch(tab) == "15 of 15"
  expect answers_marked_out_of_reach(tab).has("Abstain")
  tab.click(offer("Abstain"))
  expect shown_stretch(tab) == "15 of 16"
  expect shown_omen(tab) == [
    "Out of reach: The Moth Despairs",
    "It needs a membrane of 17, however tightly you fold, and yours is 16.",
  ]
}

test "words that were given away don't put an encounter out of reach" {
  tab = page_resumed(light_traveler.moves())
  expect shown_stretch(tab) == "18 of 22"
  expect answers_marked_out_of_reach(tab).is_empty()
  tab.click(offer("Hold on, believing nothing"))
  expect shown_stretch(tab) == "18 of 18"
  expect shown_omen(tab)[0] == "In 3 words: The End of the Block"
}

test "an answer that would jam you and put the next encounter out of reach says both" {
  tab = page_resumed(until(moth_jam.moves(), :prophecy))
  expect tab.texts(css(".offer.jams :is(small, .out-of-reach)"))
    == ["Membrane −2. This would jam you", "Next encounter out of reach"]
}

// The owner's words for it, as a slow model.
fn is_out_of_reach_by_model(tale: Tale) -> Bool {
  meeting = tale.next_encounter() else return false
  F64(12 * (meeting.after - tale.gifts.size) - 3).sqrt().ceil() > F64(tale.membrane)
}

test "a card is marked as putting an encounter out of reach exactly when the omen then says so" {
  set_time_limit(120s)
  moves = each(
    [scraper, light_traveler, martyr, flood_jam, moth_jam].map(it => it.moves())
      + [moves_to(:regulars), moves_to(:sea)]
      + List.filled_by(6, seed => random_game(seed))
  )
  for count in 1..=moves.size {
    now = played(Tale(), moves[..count])
    meeting = now.waiting_encounter() else continue
    tab = page_resumed(moves[..count])
    var marked = List<Text>()
    for choice in meeting.choices().filter(it => now.allows(:choose(it))) {
      label = scenes.answer(choice).title
      tab.press_in(card(label), "enter")
      if now.would_burst(:choose(choice)) { tab.click("Burst anyway") }
      says_so = tab.texts(css(".omen h3")).any(line => line.starts_with("Out of reach:"))
      expect says_so == is_out_of_reach_by_model(played(now, [:choose(choice)]))
      if says_so {
        expect tab.count(css(".omen :is(.belief, .friends)")) == 0
        marked.push(label)
      }

      tab.click("Undo")
    }

    expect answers_marked_out_of_reach(tab) == marked
    tab.close()
  }
}

test "a creature's second scene opens by recalling its own earlier answer" {
  (moves, memory) = each(
    (until(toaster.moves(), :parliament), "the toast"),
    (until(toaster.moves(), :despair), "they both exist"),
    (until(moth_biter.moves(), :parliament), "told them that they win"),
    (until(moth_biter.moves(), :despair), "part of the prize"),
  )
  expect page_resumed(moves).texts(css(".scene p"))[0].contains(memory)
}

test "no other scene recalls anything" {
  meeting = each(Encounter.toll, Encounter.prophecy, Encounter.flood, Encounter.corner)
  tab = page_resumed(until(moves_to(:regulars), meeting))
  expect tab.count(css(".answers")) == 1 and tab.count(css(".scene p")) == 1
}

fn words_picked_out(tab: BrowserTab) -> List<Text> {
  sentence.span(0, sentence.length)
    .map(word => "{sentence.spell(word)}")
    .filter(spelling => tab.count(css(".sought[data-word={spelling}]")) == 1)
}

test "pointing at a belief in the omen, or at a card, picks out just its words" {
  tab = page_fed([:right, :right, :right, :down_left, :left])
  tab.hover(css(".omen .belief", text: "ONE CUSTOMER"))
  expect words_picked_out(tab) == ["ONE", "CUSTOMER"]
  tab.hover(css("h1"))
  expect words_picked_out(tab).is_empty()

  for place in ["Swallow TO left", "Swallow WIN left"] { tab.click(place) }
  tab.hover(offer("Tell them that they win"))
  expect words_picked_out(tab) == ["YOU", "WIN"]
  expect tab.is_disabled(card("Explain that they don’t exist"))
  tab.hover(offer("Explain that they don’t exist"))
  expect words_picked_out(tab) == ["ONE", "CUSTOMER"]
  tab.hover(offer("Shove through the wheels"))
  expect words_picked_out(tab).is_empty()
}
