// The picture: the shopfront, and the amoeba on its glass.
import ../game
import ../hand
import ../rules/sentence { Word }
import ../rules/tale { Tale }
import ./amoeba { Bead, Bond, Membranes, Threads }
import ./camera
import ./cast { Moth, Props, Rotifers }
import ./motion
import ./shopfront { Flood, Rain, Shopfront }
import ./sign { Sign }
import ./spots { Spots }

pub view Stage() {
  live swallowed = game.current.coil.end()
  live meeting = game.current.waiting_encounter()

  <div
    class="stage"
    data-ending={game.current.ending?.name}
    style.--hue={sign.hue(min(@swallowed, sentence.length - 1))}
  >
    <Layer class="shopfront" aria-hidden="true"><Shopfront/></Layer>
    <Layer aria-hidden="true">
      <Sign swallowed={@swallowed} is_next_lit={@meeting is none and game.current.ending is none}/>
      if @swallowed == sentence.length and game.current.ending is not some(:full_stop | :regulars) {
        <circle class="full-stop" cx="720" cy="114" r="8"/>
      }
      if game.current.ending is some(outcome) { <Props outcome={outcome}/> }
    </Layer>
    <Rain/>
    <Layer aria-hidden="true">
      <Flood level={water_level(game.current)} is_breaking={@meeting == :flood}/>
      <Rotifers
        is_speaking={@meeting is some(:toll | :parliament | :corner)}
        standing={game.current.standing(:rotifers)}
      />
      <Moth
        is_speaking={@meeting is some(:prophecy | :despair)}
        has_word={game.current.gifts.has(:moth)}
        standing={game.current.standing(:moth)}
      />
    </Layer>
    <Layer aria-hidden="true"><Membranes/></Layer>
    <Layer
      id="coil"
      role="group"
      aria-label="The coil"
      tabindex="-1"
      on.pointermove={hand.follow(event)}
      on.pointerup={hand.release(event)}
      on.pointercancel={hand.release(event)}
    >
      <rect
        class="glass"
        role="presentation"
        width={camera.width}
        height={camera.height}
        on.click={hand.put_down()}
      />
      <Threads/>
      for held in game.beliefs { <Bond held={held}/> }
      for word in sentence.span(0, game.current.coil.end()) {
        if game.current.ending is none and game.current.coil.holds(word) {
          <MovableBead word={word}/>
        } else {
          <Bead word={word}/>
        }
      }
      <Spots lens={motion.lens}/>
    </Layer>
  </div>
}

// The gutter creeps up with each word, until the flood comes and goes.
fn water_level(tale: Tale) -> Int {
  if tale.ending == :sea { return 130 }
  if tale.waiting_encounter() == :flood { return 365 }
  if tale.choices.any(choice => choice.encounter == :flood) {
    785
  } else {
    785 - 4 * tale.coil.end()
  }
}

// The empty on.pointermove has the word keep the pointer, even once that has left the picture.
view MovableBead(word: Word) {
  <Bead
    word={word}
    role="button"
    tabindex="0"
    aria-label="Pick up {sentence.spell(word)}"
    aria-pressed={hand.held == word}
    on.pointerdown={hand.grab(word, event, motion.lens)}
    on.pointermove={}
    on.click={hand.click(word)}
    on.keydown.enter.prevent={if not event.repeat { pick_by_key(word) }}
    on.keydown.space.prevent={}
    on.keyup.space={pick_by_key(word)}
  />
}

// The places come after all of the words, which would be a long way to go with the Tab key.
action pick_by_key(word: Word) {
  restart if running

  hand.toggle(word)
  await next_draw()
  Window.focus_match(".spot", 0)
}

// The picture is a stack of these, so that what moves doesn't repaint what's still.
view Layer(children: view(), ...svg) {
  <svg viewBox="0 0 {camera.width} {camera.height}" ...>children()</svg>
}
