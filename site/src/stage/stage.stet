// The picture: the shopfront, and the amoeba on its glass.
import ../game
import ./camera { Camera }
import ./neon
import ./sign { Sign, Tube }
import ./spots { Spots }

pub view Stage() {
  live lens = Camera(game.current.coil.cells, camera.glass)

  <div class="stage">
    <svg class="scenery" viewBox="0 0 {camera.width} {camera.height}" aria-hidden="true">
      <Sign swallowed={game.current.coil.end()}/>
    </svg>
    <svg
      viewBox="0 0 {camera.width} {camera.height}"
      role="group"
      aria-label="The amoeba and its coil"
      tabindex="-1"
    >
      for i, word in game.current.coil.words() key word {
        <g
          class="word"
          style.--hue={sign.hue(word)}
          transform={@lens.pose(game.current.coil.cells[i]).transform()}
        >
          <Tube path={neon.in_coil[word]}/>
        </g>
      }
      <Spots lens={@lens}/>
    </svg>
  </div>
}
