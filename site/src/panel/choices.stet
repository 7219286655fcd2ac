// An encounter: the omen before it, its answers, and what came of the one that was given.
import ../game
import ../hand
import ../rules/encounter { Choice, Creature, Encounter }
import ../rules/tale { Tale }
import ../story/scenes
import ./offer { Needed, Offer }

pub view Scene(meeting: Encounter) {
  <section class="scene">
    <h3>{scenes.opening(meeting).title}</h3>
    if recalled(game.current, meeting) is some(memory) { <p class="recalled">{memory}</p> }
    <p>{scenes.opening(meeting).telling}</p>
    <ul id="answers" class="offers answers" aria-label="Answers" tabindex="-1">
      for choice in meeting.choices() { <Offer move={:choose(choice)}/> }
    </ul>
  </section>
}

// The answers come after the verse and the scene, which in a small window is out of sight.
pub view ShowAnswers() {
  <button
    class="small show-answers"
    on.click={
      Window.scroll_into_view("answers")
      Window.focus("answers")
    }
  >
    "Show answers"
  </button>
}

fn recalled(tale: Tale, meeting: Encounter) -> Text? {
  "{try scenes.recollection(try tale.first_answer_to(try meeting.creature))}"
}

pub view Aftermath(choice: Choice) {
  <section class="scene">
    <h3>{scenes.answer(choice).title}</h3>
    <p>{scenes.answer(choice).telling}</p>
  </section>
}

pub view Omen(meeting: Encounter) {
  if game.current.need_if_out_of_reach() is some(need) {
    <section class="omen out-of-reach">
      <h3>"Out of reach: {scenes.opening(meeting).title}"</h3>
      <p>
        "It needs a membrane of {need}, however tightly you fold, "
        "and yours is {game.current.membrane}."
      </p>
    </section>
  } else {
    <Countdown meeting={meeting}/>
  }
}

view Countdown(meeting: Encounter) {
  live distance = meeting.after - game.current.coil.end()
  live prospects = game.current.prospects()
  live friends =
    Creature.all.filter(it => @prospects.any(choice => encounter.needs_friend(choice, it)))

  <section class="omen">
    <h3>"In {@distance.with_noun("word", "words")}: {scenes.opening(meeting).title}"</h3>
    <p>
      "It would help to believe"
      for needed in @prospects.filter_map(choice => choice.needs) {
        <span on.pointerenter={hand.point_at(needed)} on.pointerleave={hand.point_at(none)}>
          <Needed needed={needed}/>
        </span>
      }
    </p>
    if not @friends.is_empty() {
      <p class="friends" data-standing="friend">
        "Friends who'd help: {@friends.map(it => "the {it.name}").join(" and ")}."
      </p>
    }
  </section>
}
