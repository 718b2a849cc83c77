// The keys that work while the map has the focus.
import widgets/shortcuts { Command }
import ../acoustics/vector { Vector }
import ../game

type Action = clap | hear | north | south | west | east | turn_left | turn_right

const commands: List<Command<Action>> = [
  Command { id: :clap, label: "Clap", keys: "space" },
  Command { id: :hear, label: "Skip to the sound, or hear it again", keys: "enter" },
  Command { id: :north, label: "Walk north", keys: "up" },
  Command { id: :south, label: "Walk south", keys: "down" },
  Command { id: :west, label: "Walk west", keys: "left" },
  Command { id: :east, label: "Walk east", keys: "right" },
  Command { id: :turn_left, label: "Turn left", keys: "a" },
  Command { id: :turn_right, label: "Turn right", keys: "d" },
]

var listener = shortcuts.Listener()

pub fn press(event: KeyEvent) {
  chosen = @listener.press(event, commands) else return
  match chosen {
    :clap => if not event.repeat { game.clap() }
    :hear => if not event.repeat { game.hear() }
    :north => game.walk(Vector(0.0, -1.0))
    :south => game.walk(Vector(0.0, 1.0))
    :west => game.walk(Vector(-1.0, 0.0))
    :east => game.walk(Vector(1.0, 0.0))
    :turn_left => game.aim(game.stance.bearing - 2.0)
    :turn_right => game.aim(game.stance.bearing + 2.0)
  }
}

pub view KeyList() { <shortcuts.Sheet commands={commands}/> }
