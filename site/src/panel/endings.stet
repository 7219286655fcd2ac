// The ways out of the tale, how it ended, and which endings have been found.
import ../game
import ../rules/encounter { Creature }
import ../rules/ending { Ending }
import ../rules/tale { belief_in_division }
import ../story/creatures
import ../story/epilogues
import ./leaflet { Leaflet }
import ./offer { Offer }

pub view Exits() {
  <ul class="offers exits">
    <Offer move={:let_go}/>
    if belief_in_division.words().any(word => game.current.coil.holds(word)) {
      <Offer move={:divide}/>
    }
  </ul>
}

pub view Finale(outcome: Ending) {
  live epilogue = epilogues.of(outcome, game.current)

  <section class="verse finale">
    <p class="book">"An ending · {outcome.title}"</p>
    <h2>"“{epilogues.faith(outcome)}”"</h2>
    <p>{@epilogue.event}</p>
    <p>{@epilogue.legacy}</p>
    for creature in Creature.all.filter(it => game.current.first_answer_to(it) is not none) {
      standing = game.current.standing(creature)
      <p class="farewell" data-standing={standing.name}>
        {creatures.farewell(creature, standing, outcome)}
      </p>
    }
    <div class="row">
      <button class="primary" on.click={game.start_over()}>"Be another amoeba"</button>
      <small>{tally()}</small>
    </div>
  </section>
}

fn tally() -> Text {
  "{game.endings_found.size} of {Ending.all.size} endings found"
}

pub view Gallery(on.close) {
  <Leaflet label="Endings" heading={tally()} on.close={on.close()}>
    <dl class="gallery">
      for outcome in Ending.all {
        is_found = game.endings_found.has(outcome)
        <div class.found={is_found}>
          <dt>
            if is_found { {outcome.title} } else { "Untold" }
          </dt>
          <dd>
            if is_found { "“{epilogues.faith(outcome)}”" } else { {outcome.clue} }
          </dd>
        </div>
      }
    </dl>
  </Leaflet>
}
