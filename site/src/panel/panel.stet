// The column of text beside the picture.
import ../game
import ../hand
import ../story/verses
import ./choices { Aftermath, Omen, Scene }
import ./endings { Exits, Finale }
import ./guide { Guide }
import ./reading { Faith, Ledger, Recital }

live swallowed = game.current.coil.end()

// Each new part of the story is read from its top.
task rewind {
  restart on @swallowed, game.current.choices, game.current.ending

  Window.scroll("story", 0, 0)
}

pub view Panel() {
  <article id="story" class="story" tabindex="-1">
    <div class="telling" aria-live="polite">
      if game.current.ending is some(outcome) { <Finale outcome={outcome}/> } else { <Episode/> }
    </div>
    if game.current.foretold_encounter() is some(meeting) {
      if game.current.is_full() and not game.current.is_jammed() {
        <button on.click={hand.ask_instinct(:make_room)}>"Hint: how to make room"</button>
      }
      <Omen meeting={meeting}/>
    }
    if @swallowed == 0 { <Guide/> }
    if game.current.allows(:let_go) { <Exits/> }
    <Ledger/>
  </article>
}

view Episode() {
  <p class="book">{verses.book(@swallowed)}</p>
  <Recital/>
  <Faith key={@swallowed} swallowed={@swallowed}/>
  if game.current.waiting_encounter() is some(meeting) {
    <Scene meeting={meeting}/>
  } else if game.current.choices.last() is some(choice) and choice.encounter.after == @swallowed {
    <Aftermath choice={choice}/>
  }
}
