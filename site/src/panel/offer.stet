// The card for an answer or a way out: what it needs, and what it would do.
import ../game
import ../hand
import ../rules/belief { Belief }
import ../rules/encounter { Choice }
import ../rules/forecast { Forecast }
import ../rules/instinct { Wish }
import ../rules/sentence
import ../rules/tale { Move, belief_in_division }
import ../story/creatures
import ../story/numerals
import ../story/scenes
import ./standings { Impression }

// What a card says of its move in any tale. One with a price names the beliefs that it would lose.
data Terms {
  label: Text,
  needs: Belief? = none,
  effect: Text = "An ending",
  has_price: Bool = false,
}

fn terms_of(move: Move) -> Terms {
  match move {
    :choose(choice) => terms_of_answer(choice)
    :let_go => Terms { label: "Let go, with dignity" }
    :divide => Terms { label: "Divide in two", needs: belief_in_division, has_price: true }
    :swallow(_) | :tug(_, _) => panic("a swallow or a tug has a place, and no card")
  }
}

fn terms_of_answer(choice: Choice) -> Terms {
  terms = Terms { label: scenes.answer(choice).title, needs: choice.needs }
  match choice.outcome {
    :thicken(amount) => Terms { ..terms, effect: "Membrane {numerals.signed(amount)}" }
    :thin(amount) => Terms { ..terms, effect: "Membrane {numerals.signed(-amount)}" }
    :trade(_, words, amount) => Terms {
      ..terms,
      effect: "Give {words.with_noun("word", "words")}, membrane {numerals.signed(amount)}",
      has_price: true,
    }
    :end(_) => terms
  }
}

pub view Offer(move: Move) {
  live terms = terms_of(move)
  live foreseen = forecast.of(game.current, move)

  <li
    class="offer"
    class.bursts={@foreseen?.bursts == true}
    class.jams={@foreseen?.jams == true}
    on.pointerenter={hand.point_at(@terms.needs)}
    on.pointerleave={hand.point_at(none)}
  >
    <button
      class="plain"
      disabled={@foreseen is none}
      on.click={game.play(move)}
      on.pointerenter={hand.hover(:offer(move))}
      on.pointerleave={hand.hover(none)}
      on.focus={hand.focus(:offer(move))}
      on.blur={hand.focus(none)}
    >
      <strong>{@terms.label}</strong>
      if @terms.needs is some(needed) { <Needed needed={needed}/> }
      if move is :choose(choice) { <Reception choice={choice}/> }
      <Consequences terms={@terms} foreseen={@foreseen}/>
    </button>
    <hand.Presence control={:offer(move)}/>
    if @terms.needs is some(needed) and could_refold_for(move, needed) { <Hint needed={needed}/> }
  </li>
}

// A word that's still on the sign is masked, so that it can come as news.
pub view Needed(needed: Belief) {
  live coil = game.current.coil
  live words =
    needed.words().map(word => if word < @coil.end() { sentence.spell(word) } else { "···" })

  <span
    class="belief"
    class.held={game.beliefs.has(needed)}
    class.forfeit={needed.is_forfeit(@coil)}
  >
    {@words.join(" ")}
  </span>
}

// How the creatures would take an answer, and why any has closed it.
view Reception(choice: Choice) {
  live objections = game.current.objectors(choice)
    .map(it => "{creatures.objection(it, encounter.needs_friend(choice, it))}")

  if choice.regard != 0 and choice.encounter.creature is some(creature) {
    <Impression creature={creature} change={choice.regard}/>
  }
  if not @objections.is_empty() { <span class="objection">" {@objections.join(" ")} "</span> }
}

// A closed card has no forecast, and so gives just its effect.
view Consequences(terms: Terms, foreseen: Forecast?) {
  <small>
    {terms.effect} if foreseen?.bursts == true { ". This would burst you" }
    if foreseen?.jams == true { ". This would jam you" }
  </small>
  if foreseen?.puts_out_of_reach == true {
    <span class="out-of-reach">" Next encounter out of reach"</span>
  }
  if terms.has_price and foreseen is some(open) and not open.lost.is_empty() {
    <span class="price">" Lose {forecast.phrases(open.lost)}"</span>
  }
}

// Whether a card is closed only for want of a belief whose words are all inside.
fn could_refold_for(move: Move, needed: Belief) -> Bool {
  if move is :choose(choice) and not game.current.objectors(choice).is_empty() { return false }
  not game.beliefs.has(needed) and Wish.believe(needed).is_conceivable(game.current.coil)
}

view Hint(needed: Belief) {
  <button
    class="link hint"
    aria-label="Hint for {needed.phrase}"
    on.click={hand.ask_instinct(:believe(needed))}
  >
    "Hint"
  </button>
}
