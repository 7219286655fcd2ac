// The picture: the shopfront, and the amoeba on its glass.
import ../game
import ../rules/sentence
import ./amoeba { Bead, Bond, Membranes, Threads }
import ./camera
import ./motion
import ./sign { Sign }
import ./spots { Spots }

pub view Stage() {
  <div class="stage">
    <Layer aria-hidden="true"><Sign swallowed={game.current.coil.end()}/></Layer>
    <Layer aria-hidden="true"><Membranes/></Layer>
    <Layer id="coil" role="group" aria-label="The coil" tabindex="-1">
      <Threads/>
      for held in game.beliefs { <Bond held={held}/> }
      for word in sentence.span(0, game.current.coil.end()) { <Bead word={word}/> }
      <Spots lens={motion.lens}/>
    </Layer>
  </div>
}

// The picture is a stack of these, so that what moves doesn't repaint what's still.
view Layer(children: view(), ...svg) {
  <svg viewBox="0 0 {camera.width} {camera.height}" ...>children()</svg>
}
