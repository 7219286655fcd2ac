import widgets/dialog
import widgets/shortcuts
import widgets/toasts
import widgets/tooltips
import ./game
import ./panel/masthead { Masthead }
import ./panel/panel { Panel }
import ./panel/vitals { Vitals }
import ./rules/session { Session }
import ./stage/stage { Stage }

// Whatever control makes a move, it can't burst the amoeba until the player has agreed to that
// very burst.
claim before Session.play(playing, move) {
  not playing.tale.would_burst(move)
    or any game.agrees_to_burst(next) returned true { playing.tale.after(move) == next }
}

// Nor can Redo, even though the player agreed to that burst once before.
claim before Session.put_back(playing) {
  playing.undone.first()?.ending != :burst
    or any game.agrees_to_burst(next) returned true { playing.undone.first() == next }
}

// These close the ways round that, with a line in package.stet. What `resumed` loads and what
// `save` writes are only tested.
claim never uses Session.play except [game.advance]
claim never uses Session.put_back except [game.put_back]
claim never uses Session.new except [game.resumed]
claim never uses Storage.set except [game.save]

// Starting over can't be undone, so a tale goes, ended or not, only if the player has agreed to
// forget it just as it stands.
claim before Session.start_over(playing) {
  any game.agrees_to_forget(told) returned true { playing.tale == told }
}

view Page() {
  var listener = shortcuts.Listener()

  <main
    class="epic dark"
    on.keydown={
      if @listener.press(event, masthead.commands) is some(command) { masthead.run(command) }
    }
  >
    <Masthead/>
    <Stage/>
    <Vitals/>
    <Panel/>
    <toasts.ToastList/>
    <tooltips.Tooltips/>
    <dialog.ConfirmDialog/>
  </main>
}
