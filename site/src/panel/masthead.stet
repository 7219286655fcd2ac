// The title, and the commands that apply to the whole tale.
import icons { Icon }
import widgets/shortcuts
import ../game
import ../hand
import ./endings { Gallery }
import ./guide { Guide }
import ./leaflet { Leaflet }

pub type Command = undo | redo | put_down

pub live commands: List<shortcuts.Command<Command>> = [
  shortcuts.Command { id: Command.undo, label: "Take back a move", keys: "mod+z" },
  shortcuts.Command { id: Command.redo, label: "Put a move back", keys: "mod+shift+z" },
  shortcuts.Command { id: Command.put_down, label: "Put a word down", keys: "escape" },
]

pub fn run(command: Command) {
  // With nothing to put back, Redo's keys don't even put a word down.
  if command == :redo and not game.can_put_back { return }
  hand.put_down()
  if command == :undo { game.take_back() }
  if command == :redo { game.put_back() }
}

pub view Masthead() {
  var shows_endings = false
  var shows_help = false

  <header class="masthead">
    <h1>"The Amoeba and the Sentence"</h1>
    <Tool label="Undo" disabled={not game.can_take_back} on.click={run(:undo)}>
      <Icon name={icons.undo_2}/>
    </Tool>
    <Tool label="Redo" disabled={not game.can_put_back} on.click={run(:redo)}>
      <Icon name={icons.redo_2}/>
    </Tool>
    <Tool label="Start over" disabled={game.current.coil.end() == 0} on.click={game.start_over()}>
      <Icon name={icons.refresh_ccw}/>
    </Tool>
    <Tool label="Endings" on.click={@shows_endings = true}><Icon name={icons.book_open}/></Tool>
    <Tool label="How to play" on.click={@shows_help = true}><Icon name={icons.info}/></Tool>
  </header>
  if @shows_help { <Help on.close={@shows_help = false}/> }
  if @shows_endings { <Gallery on.close={@shows_endings = false}/> }
}

view Help(on.close) {
  <Leaflet label="How to play" heading="How to read, if you are an amoeba" on.close={on.close()}>
    <Guide/>
    <shortcuts.Sheet commands={@commands}/>
  </Leaflet>
}

view Tool(label: Str, children: view(), ...button) {
  <button class="ghost icon" aria-label={label} data-tip={label} ...>children()</button>
}
