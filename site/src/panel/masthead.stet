// The title, and the commands that apply to the whole tale.
import icons { Icon }
import widgets/shortcuts
import ../game
import ../hand

pub type Command = undo | put_down

pub const commands: List<shortcuts.Command<Command>> = [
  shortcuts.Command { id: Command.undo, label: "Take back a move", keys: "mod+z" },
  shortcuts.Command { id: Command.put_down, label: "Put a word down", keys: "escape" },
]

pub fn run(command: Command) {
  hand.put_down()
  if command == :undo { game.take_back() }
}

pub view Masthead() {
  <header class="masthead">
    <h1>"The Amoeba and the Sentence"</h1>
    <Tool label="Undo" disabled={not game.can_take_back} on.click={run(:undo)}>
      <Icon name={icons.undo_2}/>
    </Tool>
  </header>
}

view Tool(label: Str, children: view(), ...button) {
  <button class="ghost icon" aria-label={label} data-tip={label} ...>children()</button>
}
