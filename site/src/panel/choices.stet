// An encounter: the omen before it, its answers, and what came of the one that was given.
import ../game
import ../hand
import ../rules/belief { Belief }
import ../rules/encounter { Choice, Creature, Encounter, Outcome }
import ../rules/forecast
import ../rules/instinct { Wish }
import ../rules/sentence
import ../rules/tale { Move, Tale }
import ../story/creatures
import ../story/numerals
import ../story/scenes
import ./standings { Impression }

pub view Scene(meeting: Encounter) {
  <section class="scene">
    <h3>{scenes.opening(meeting).title}</h3>
    if recalled(game.current, meeting) is some(memory) { <p class="recalled">{memory}</p> }
    <p>{scenes.opening(meeting).telling}</p>
    <ul id="answers" class="offers answers" aria-label="Answers" tabindex="-1">
      for choice in meeting.choices() {
        <Offer
          move={:choose(choice)}
          label={scenes.answer(choice).title}
          needs={choice.needs}
          effect={describe(choice.outcome)}
        />
      }
    </ul>
  </section>
}

// The answers come after the verse and the scene, which in a small window is out of sight.
pub view ShowAnswers() {
  <button
    class="small show-answers"
    on.click={
      Window.scroll_into_view("answers")
      Window.focus("answers")
    }
  >
    "Show answers"
  </button>
}

fn recalled(tale: Tale, meeting: Encounter) -> Text? {
  "{try scenes.recollection(try tale.first_answer_to(try meeting.creature))}"
}

fn describe(outcome: Outcome) -> Text {
  match outcome {
    :thicken(amount) => "Membrane {numerals.signed(amount)}"
    :thin(amount) => "Membrane {numerals.signed(-amount)}"
    :trade(_, words, amount) => "Give {words.with_noun("word", "words")}, membrane {numerals.signed(amount)}"
    :end(_) => "An ending"
  }
}

fn has_price(move: Move) -> Bool {
  move == :divide or (move is :choose(choice) and choice.outcome is :trade(_, _, _))
}

fn objections_to(tale: Tale, move: Move) -> List<Text> {
  :choose(choice) = move else return []
  tale.objectors(choice).map(it => "{creatures.objection(it, encounter.needs_friend(choice, it))}")
}

pub view Offer(move: Move, label: Str, needs: Belief?, effect: Str) {
  live foreseen = forecast.of(game.current, move)
  live bursts = @foreseen?.bursts == true
  live jams = @foreseen?.jams == true
  live objections = objections_to(game.current, move)

  <li
    class="offer"
    class.bursts={@bursts}
    class.jams={@jams}
    on.pointerenter={hand.point_at(needs)}
    on.pointerleave={hand.point_at(none)}
  >
    <button
      class="plain"
      disabled={not game.current.allows(move)}
      on.click={game.play(move)}
      on.pointerenter={hand.hover(:offer(move))}
      on.pointerleave={hand.hover(none)}
      on.focus={hand.focus(:offer(move))}
      on.blur={hand.focus(none)}
    >
      <strong>{label}</strong>
      if needs is some(needed) { <Needed needed={needed}/> }
      if move is :choose(choice)
          and choice.regard != 0
          and choice.encounter.creature is some(creature) {
        <Impression creature={creature} change={choice.regard}/>
      }
      if not @objections.is_empty() { <span class="objection">" {@objections.join(" ")} "</span> }
      <small>
        {effect} if @bursts { ". This would burst you" }
        if @jams { ". This would jam you" }
      </small>
      if @foreseen?.puts_out_of_reach == true {
        <span class="out-of-reach">" Next encounter out of reach"</span>
      }
      if has_price(move) and @foreseen is some(foreseen) and not foreseen.lost.is_empty() {
        <span class="price">" Lose {forecast.phrases(foreseen.lost)}"</span>
      }
    </button>
    <hand.Presence control={:offer(move)}/>
    if needs is some(needed)
        and @objections.is_empty()
        and not game.beliefs.has(needed)
        and Wish.believe(needed).is_conceivable(game.current.coil) {
      <button
        class="link hint"
        aria-label="Hint for {needed.phrase}"
        on.click={hand.ask_instinct(:believe(needed))}
      >
        "Hint"
      </button>
    }
  </li>
}

// A word that's still on the sign is masked, so that it can come as news.
view Needed(needed: Belief) {
  live coil = game.current.coil
  live words =
    needed.words().map(word => if word < @coil.end() { sentence.spell(word) } else { "···" })

  <span
    class="belief"
    class.held={game.beliefs.has(needed)}
    class.forfeit={needed.is_forfeit(@coil)}
  >
    {@words.join(" ")}
  </span>
}

pub view Aftermath(choice: Choice) {
  <section class="scene">
    <h3>{scenes.answer(choice).title}</h3>
    <p>{scenes.answer(choice).telling}</p>
  </section>
}

pub view Omen(meeting: Encounter) {
  if game.current.need_if_out_of_reach() is some(need) {
    <section class="omen out-of-reach">
      <h3>"Out of reach: {scenes.opening(meeting).title}"</h3>
      <p>
        "It needs a membrane of {need}, however tightly you fold, "
        "and yours is {game.current.membrane}."
      </p>
    </section>
  } else {
    <Countdown meeting={meeting}/>
  }
}

view Countdown(meeting: Encounter) {
  live distance = meeting.after - game.current.coil.end()
  live prospects = game.current.prospects()
  live friends =
    Creature.all.filter(it => @prospects.any(choice => encounter.needs_friend(choice, it)))

  <section class="omen">
    <h3>"In {@distance.with_noun("word", "words")}: {scenes.opening(meeting).title}"</h3>
    <p>
      "It would help to believe"
      for needed in @prospects.filter_map(choice => choice.needs) {
        <span on.pointerenter={hand.point_at(needed)} on.pointerleave={hand.point_at(none)}>
          <Needed needed={needed}/>
        </span>
      }
    </p>
    if not @friends.is_empty() {
      <p class="friends" data-standing="friend">
        "Friends who'd help: {@friends.map(it => "the {it.name}").join(" and ")}."
      </p>
    }
  </section>
}
