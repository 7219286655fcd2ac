// The strip under the picture, which always shows the membrane and the beliefs.
import ../game
import ../rules/belief { Belief }
import ../rules/forecast { Forecast }
import ../rules/ledger
import ./choices { ShowAnswers }
import ./prompt { Prompt }
import ./standings { Standings }

pub view Vitals() {
  <section class="vitals" aria-label="Vital signs">
    <div class="cue">
      <Prompt/>
      if game.current.waiting_encounter() is not none { <ShowAnswers/> }
    </div>
    <Gauge/>
    <Standings/>
    <div class="beliefs">
      <h2>"Beliefs"</h2>
      if ledger.bodies(game.current) is [elder, younger] {
        <div class="half"><h3>"Elder half: "</h3><Beliefs beliefs={belief.held_by(elder)}/></div>
        <div class="half">
          <h3>"Younger half: "</h3><Beliefs beliefs={belief.held_by(younger)}/>
        </div>
      } else {
        <Beliefs beliefs={game.beliefs}/>
      }
      <p class="news" role="status">
        if game.news is some(news) and game.current.ending is none { {report(news)} }
        if game.was_unreadable {
          <strong>"Your saved tale couldn't be read, so a new one has begun."</strong>
        }
      </p>
    </div>
  </section>
}

view Beliefs(beliefs: [Belief]) {
  if beliefs.is_empty() {
    <p>
      "None."
      if game.current.ending is none { " They form where a fold presses words together." }
    </p>
  }
  <ul>
    for held in beliefs {
      <li class="belief held" tabindex="0" data-tip={held.creed}>{held.phrase}</li>
    }
  </ul>
}

fn report(news: Forecast) -> Text {
  var lines = news.gained.map(held => "{held.phrase}! {held.creed}")
  if not news.lost.is_empty() { lines.push("Lapsed: {forecast.phrases(news.lost)}.") }
  lines.join(" ")
}

view Gauge() {
  live stretch = game.current.coil.stretch()

  <div class="gauge" class.taut={game.current.is_taut()}>
    <h2>"Membrane"</h2>
    if game.current.is_at_ease() {
      <p>"At ease."</p>
    } else {
      <div class="ticks" aria-hidden="true">
        for tick in 0..game.current.membrane { <span class.used={tick < @stretch}></span> }
      </div>
      <p>
        "Stretched {@stretch} of {game.current.membrane}: "
        <em>{thinness(game.current.slack())}</em>
      </p>
    }
  </div>
}

table thinness(slack: Int) -> Str {
  ..=-1 => "burst"
  0     => "a rumor"
  1     => "a soap film"
  2     => "sheer"
  3..=4 => "thinning"
  5..=7 => "supple"
  else  => "plump"
}
