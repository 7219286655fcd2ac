// The column of text beside the picture.
import ../game
import ../story/verses
import ./choices { Aftermath, Omen, Scene }
import ./reading { Faith, Ledger, Recital }

pub view Panel() {
  live swallowed = game.current.coil.end()

  // Each new part of the story is read from its top.
  task rewind {
    restart on @swallowed, game.current.choices, game.current.ending

    Window.scroll("story", 0, 0)
  }

  <article id="story" class="story" tabindex="-1">
    <p class="book">{verses.book(@swallowed)}</p>
    <Recital/>
    <div class="telling" aria-live="polite">
      <Faith key={@swallowed} swallowed={@swallowed}/>
      if game.current.encounter() is some(meeting) {
        <Scene meeting={meeting}/>
      } else if game.current.choices.last() is some(choice)
          and choice.encounter.after == @swallowed {
        <Aftermath choice={choice}/>
      }
    </div>
    if game.current.next_encounter() is some(meeting) and 0 < @swallowed < meeting.after {
      <Omen meeting={meeting}/>
    }
    <Ledger/>
  </article>
}
