import widgets/dialog
import widgets/tooltips
import ./game
import ./panel/panel { Panel }
import ./panel/vitals { Vitals }
import ./stage/stage { Stage }

// Whatever control makes a move, it can't burst the amoeba until the player has agreed to that.
claim before game.advance(next) { next.ending != :burst or dialog.confirm returned true }

view Page() {
  <main class="epic dark">
    <header class="masthead"><h1>"The Amoeba and the Sentence"</h1></header>
    <Stage/>
    <Vitals/>
    <Panel/>
    <tooltips.Tooltips/>
    <dialog.ConfirmDialog/>
  </main>
}
