// The column of text beside the picture.
import ../game
import ../story/verses
import ./reading { Faith, Ledger, Recital }

pub view Panel() {
  live swallowed = game.current.coil.end()

  // Each new part of the story is read from its top.
  task rewind {
    restart on @swallowed, game.current.choices, game.current.ending

    Window.scroll("story", 0, 0)
  }

  <article id="story" class="story" tabindex="-1">
    <p class="book">{verses.book(@swallowed)}</p>
    <Recital/>
    <div aria-live="polite">
      <Faith key={@swallowed} swallowed={@swallowed}/>
    </div>
    <Ledger/>
  </article>
}
