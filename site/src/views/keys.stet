// The keys that work while the map has the focus.
import widgets/shortcuts { Command }
import ../acoustics/vector { Vector }
import ../game

type Action = clap | hear | walk(Vector) | walk_friend(Vector) | turn_left | turn_right

const north = Vector(0.0, -1.0)
const south = Vector(0.0, 1.0)
const west = Vector(-1.0, 0.0)
const east = Vector(1.0, 0.0)

const own_commands: List<Command<Action>> = [
  Command { id: :clap, label: "Clap", keys: "space" },
  Command { id: :hear, label: "Skip to the sound, or hear it again", keys: "enter" },
  Command { id: :walk(north), label: "Walk north", keys: "up" },
  Command { id: :walk(south), label: "Walk south", keys: "down" },
  Command { id: :walk(west), label: "Walk west", keys: "left" },
  Command { id: :walk(east), label: "Walk east", keys: "right" },
  Command { id: :turn_left, label: "Turn left", keys: "a" },
  Command { id: :turn_right, label: "Turn right", keys: "d" },
]

const friend_commands: List<Command<Action>> = [
  Command { id: :walk_friend(north), label: "Send your friend north", keys: "shift+up" },
  Command { id: :walk_friend(south), label: "Send your friend south", keys: "shift+down" },
  Command { id: :walk_friend(west), label: "Send your friend west", keys: "shift+left" },
  Command { id: :walk_friend(east), label: "Send your friend east", keys: "shift+right" },
]

live commands = if game.has_guest { own_commands + friend_commands } else { own_commands }

var listener = shortcuts.Listener()

pub fn press(event: KeyEvent) {
  chosen = @listener.press(event, @commands) else return
  match chosen {
    :clap => if not event.repeat { game.clap() }
    :hear => if not event.repeat { game.hear() }
    :walk(direction) => game.walk(direction)
    :walk_friend(direction) => game.walk_friend(direction)
    :turn_left => game.aim(game.stance.bearing - 2.0)
    :turn_right => game.aim(game.stance.bearing + 2.0)
  }
}

pub view KeyList() { <shortcuts.Sheet commands={@commands}/> }
