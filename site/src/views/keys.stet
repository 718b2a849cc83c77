// The keys that work while the map has the focus.
import widgets/shortcuts { Command }
import ../acoustics/vector { Vector }
import ../editor
import ../game

type Action =
  | clap
  | hear
  | walk(Vector)
  | walk_friend(Vector)
  | turn_left
  | turn_right
  | nudge(Vector)
  | next_piece
  | switch_piece
  | remove
  | let_go
  | switch_use
  | undo
  | redo

const north = Vector(0.0, -1.0)
const south = Vector(0.0, 1.0)
const west = Vector(-1.0, 0.0)
const east = Vector(1.0, 0.0)

const clap_commands: List<Command<Action>> = [
  Command { id: :clap, label: "Clap", keys: "space" },
  Command { id: :hear, label: "Skip to the sound, or hear it again", keys: "enter" },
]

const own_commands: List<Command<Action>> = [
  Command { id: :walk(north), label: "Walk north", keys: "up" },
  Command { id: :walk(south), label: "Walk south", keys: "down" },
  Command { id: :walk(west), label: "Walk west", keys: "left" },
  Command { id: :walk(east), label: "Walk east", keys: "right" },
  Command { id: :turn_left, label: "Turn left", keys: "a" },
  Command { id: :turn_right, label: "Turn right", keys: "d" },
]

const friend_commands: List<Command<Action>> = [
  Command { id: :walk_friend(north), label: "Send your friend north", keys: "shift+up" },
  Command { id: :walk_friend(south), label: "Send your friend south", keys: "shift+down" },
  Command { id: :walk_friend(west), label: "Send your friend west", keys: "shift+left" },
  Command { id: :walk_friend(east), label: "Send your friend east", keys: "shift+right" },
]

const piece_commands: List<Command<Action>> = [
  Command { id: :nudge(north), label: "Move the piece north", keys: "up" },
  Command { id: :nudge(south), label: "Move the piece south", keys: "down" },
  Command { id: :nudge(west), label: "Move the piece west", keys: "left" },
  Command { id: :nudge(east), label: "Move the piece east", keys: "right" },
  Command { id: :next_piece, label: "Choose the next piece", keys: "n" },
  Command { id: :switch_piece, label: "Switch the piece off or on", keys: "o" },
  Command { id: :remove, label: "Remove the piece", keys: "delete" },
  Command { id: :let_go, label: "Call off a drag", keys: "escape" },
]

const switch_command: Command<Action> = Command {
  id: :switch_use,
  label: "Switch between building and walking",
  keys: "b",
}

const history_commands: List<Command<Action>> = [
  Command { id: :undo, label: "Undo", keys: "mod+z" },
  Command { id: :redo, label: "Redo", keys: "mod+shift+z" },
]

live people_commands = if game.has_guest { own_commands + friend_commands } else { own_commands }

live commands = clap_commands
  + (if editor.is_building { piece_commands } else { @people_commands })
  + (if game.is_workshop { [switch_command] + history_commands } else { [] })

var listener = shortcuts.Listener()

pub fn press(event: KeyEvent) {
  if @listener.press(event, @commands) is some(chosen) { run(chosen, event) }
}

// These work among the workshop's tools too.
pub fn press_undo_or_redo(event: KeyEvent) {
  if @listener.press(event, history_commands) is some(chosen) { run(chosen, event) }
}

fn run(chosen: Action, event: KeyEvent) {
  match chosen {
    :clap => if not event.repeat { game.clap() }
    :hear => if not event.repeat { game.hear() }
    :walk(direction) => game.walk(direction)
    :walk_friend(direction) => game.walk_friend(direction)
    :turn_left => game.aim(game.stance.bearing - 2.0)
    :turn_right => game.aim(game.stance.bearing + 2.0)
    :nudge(direction) => editor.nudge(direction)
    :next_piece =>
      editor.choose(if editor.chosen + 1 < editor.pieces.size { editor.chosen + 1 } else { 0 })
    :switch_piece => if not event.repeat { editor.switch_piece() }
    :remove => if not event.repeat { editor.remove() }
    :let_go => editor.let_go()
    :switch_use => if not event.repeat { editor.use_map_for_pieces(not editor.is_building) }
    :undo => editor.undo_edit()
    :redo => editor.redo_edit()
  }
}

pub view KeyList() { <shortcuts.Sheet commands={@commands}/> }
