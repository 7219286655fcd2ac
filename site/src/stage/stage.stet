// The picture: the shopfront, and the amoeba on its glass.
import ../game
import ../hand
import ../rules/sentence { Word }
import ./amoeba { Bead, Bond, Membranes, Threads }
import ./camera
import ./motion
import ./sign { Sign }
import ./spots { Spots }

pub view Stage() {
  <div class="stage">
    <Layer aria-hidden="true"><Sign swallowed={game.current.coil.end()}/></Layer>
    <Layer aria-hidden="true"><Membranes/></Layer>
    <Layer
      id="coil"
      role="group"
      aria-label="The coil"
      tabindex="-1"
      on.pointermove={hand.follow(event)}
      on.pointerup={hand.release(event)}
      on.pointercancel={hand.release(event)}
      on.click={if event.target_is_self { hand.put_down() }}
    >
      <Threads/>
      for held in game.beliefs { <Bond held={held}/> }
      for word in sentence.span(0, game.current.coil.end()) {
        if game.current.ending is none and game.current.coil.holds(word) {
          <MovableBead word={word}/>
        } else {
          <Bead word={word}/>
        }
      }
      <Spots lens={motion.lens}/>
    </Layer>
  </div>
}

// The empty on.pointermove has the word keep the pointer, even once that has left the picture.
view MovableBead(word: Word) {
  <Bead
    word={word}
    role="button"
    tabindex="0"
    aria-label="Pick up {sentence.spell(word)}"
    aria-pressed={hand.held == word}
    on.pointerdown={hand.grab(word, event, motion.lens)}
    on.pointermove={}
    on.click={hand.click(word)}
    on.keydown.enter.prevent={pick_by_key(word)}
    on.keydown.space.prevent={pick_by_key(word)}
  />
}

// The places come after all of the words, which would be a long way to go with the Tab key.
action pick_by_key(word: Word) {
  restart if running

  hand.toggle(word)
  await next_draw()
  Window.focus_match(".spot", 0)
}

// The picture is a stack of these, so that what moves doesn't repaint what's still.
view Layer(children: view(), ...svg) {
  <svg viewBox="0 0 {camera.width} {camera.height}" ...>children()</svg>
}
