import widgets/dialog
import widgets/shortcuts
import widgets/toasts
import widgets/tooltips
import ./game
import ./panel/masthead { Masthead }
import ./panel/panel { Panel }
import ./panel/vitals { Vitals }
import ./stage/stage { Stage }

// Whatever control makes a move, it can't burst the amoeba until the player has agreed to that.
claim before game.advance(next) { next.ending != :burst or dialog.confirm returned true }

view Page() {
  var listener = shortcuts.Listener()

  <main
    class="epic dark"
    on.keydown={
      if @listener.press(event, masthead.commands) is some(command) { masthead.run(command) }
    }
  >
    <Masthead/>
    <Stage/>
    <Vitals/>
    <Panel/>
    <toasts.ToastList/>
    <tooltips.Tooltips/>
    <dialog.ConfirmDialog/>
  </main>
}
