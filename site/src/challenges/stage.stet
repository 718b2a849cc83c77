// The levels, in the order that they're played.
import json { Json }
import ../acoustics/beam { Clap }
import ../acoustics/vector { Vector }
import ../workshop/layout { starting_layout, starting_plan }
import ./level { Level, Zone }
import ./plazas

// Wins are saved under these cases' names.
pub table Stage | label: Str {
  chirp         | "Chirp"
  flutter       | "Flutter"
  whisper       | "Whisper"
  arcade        | "Arcade"
  corner        | "Corner"
  mirrors       | "Mirrors"
  long_way      | "Long way"
  free_play     | "Free play"
  workshop      | "Workshop"
}

pub Stage is Json

pub fn Stage.next(self) -> Stage? { Stage.all.get(Int(self) + 1) }

pub fn Stage.level(self) -> Level {
  match self {
    :chirp => chirp()
    :flutter => flutter()
    :whisper => whisper()
    :arcade => arcade()
    :corner => corner()
    :mirrors => mirrors()
    :long_way => long_way()
    :free_play => free_play()
    :workshop => workshop()
  }
}

fn chirp() -> Level {
  Level {
    title: "The bird in the stairs",
    task: "Clap at the stairway, and get back a chirp that falls by seven semitones.",
    hint: "From far off, the steps all lie at much the same angle, so the pitch falls less. "
      + "Walk closer.",
    lesson: "Each step answers a little after the one below. Higher up the gaps grow, so the "
      + "pitch falls. The pyramid at Chichén Itzá chirps like this.",
    plaza: plazas.temple(),
    start: Clap { from: Vector(11.0, 20.0), bearing: 90.0 },
    goal: :chirp(:falling, 40, 700, 62),
  }
}

fn flutter() -> Level {
  Level {
    title: "The stuttering court",
    task: "Trap a clap between two walls, so that it passes you five times at an even beat.",
    hint: "Only two of these walls are parallel. Stand halfway between them, and face one "
      + "squarely.",
    lesson: "Parallel walls pass a clap to and fro. Only in the middle is each trip as long as "
      + "the last.",
    plaza: plazas.ruined_court(),
    start: Clap { from: Vector(14.0, 20.0), bearing: 98.0 },
    goal: :flutter(5, 70),
  }
}

fn whisper() -> Level {
  Level {
    title: "The whispering gallery",
    task: "Your friend is far away, behind a hedge. Deliver your clap as if it were whispered "
      + "in their ear.",
    hint: "Stand about as far from the curved wall as your friend does, and aim along it.",
    lesson: "Sound that grazes a curved wall is folded back before it can spread. Whispers cross "
      + "the dome of St Paul's this way.",
    plaza: plazas.gallery(),
    zone: Zone { east: 22.0 },
    start: Clap { from: Vector(16.0, 30.0), bearing: 340.0 },
    friend: Vector(57.0, 29.0),
    goal: :from_afar(120, 68),
  }
}

fn arcade() -> Level {
  Level {
    title: "The round arcade",
    task: "Stairs only chirp downward. Use the ring of columns to make a chirp that rises.",
    hint: "Stand near the ring, and aim across it. Keep your whole clap to one side of the center.",
    lesson: "Toward the far side of the ring, each column is barely farther than its neighbor. "
      + "The gaps shrink, so the pitch climbs.",
    plaza: plazas.cloister(),
    start: Clap { from: Vector(32.0, 20.0), bearing: 90.0 },
    goal: :chirp(:rising, 6, 700, 50),
  }
}

fn corner() -> Level {
  Level {
    title: "A chirp around the corner",
    task: "A hedge keeps you from the stairway. Make it chirp for your friend anyway.",
    hint: "Bank the clap off the slanted wall, like a billiard ball, so that it runs straight "
      + "up the steps.",
    lesson: "A flat wall is a mirror. As far as the steps can tell, you're standing behind it and "
      + "facing them.",
    plaza: plazas.garden(),
    zone: Zone { east: 28.0, south: 12.0 },
    start: Clap { from: Vector(10.0, 7.0), bearing: 180.0 },
    friend: Vector(39.0, 29.0),
    goal: :chirp(:falling, 40, 500, 64),
  }
}

fn mirrors() -> Level {
  Level {
    title: "The sound mirrors",
    task: "Send a clap by way of both dishes, so that it reaches your friend late and loud.",
    hint: "Stand as your friend does, eight meters from your dish. Turn your back on them, and "
      + "aim off center to clear the tree.",
    lesson: "From its focus, one dish turns a clap into a beam that hardly spreads. The other "
      + "gathers it up again.",
    plaza: plazas.mirrors(),
    zone: Zone { east: 24.0 },
    start: Clap { from: Vector(19.0, 26.0), bearing: 80.0 },
    friend: Vector(53.3, 20.0),
    goal: :from_afar(200, 72),
  }
}

fn long_way() -> Level {
  Level {
    title: "The long way home",
    task: "Send a clap away for almost half a second, and hear nothing at all until it's back.",
    hint: "Stand with your back to one wall, and aim at one across the ring, so that your clap "
      + "draws a star.",
    lesson: "Sound covers 343 meters in a second, so that clap went more than 150 meters to get "
      + "back to you.",
    plaza: plazas.five_stones(),
    start: Clap { from: Vector(32.0, 21.0), bearing: 0.0 },
    goal: :from_afar(450, 45),
  }
}

fn free_play() -> Level {
  Level {
    title: "The grand plaza",
    task: "There's nothing to win here. Wander about, and see what you can get the stones to say.",
    hint: "There's a flutter here, and both kinds of chirp. The curved wall can also hand the "
      + "stairway's chirp back to you a second time.",
    plaza: plazas.grand_plaza(),
    start: Clap { from: Vector(34.0, 15.0), bearing: 90.0 },
    effects: [:falling_chirp, :rising_chirp, :flutter],
  }
}

// This is how it starts. The game puts in the plaza that the player has built.
fn workshop() -> Level {
  Level {
    title: "Your own plaza",
    task: "Change the steps, add some walls, and clap to hear what they do.",
    hint: "Make the steps 0.1 m high, and their chirp flattens into a steady tone. For a flutter, "
      + "stand halfway between two parallel walls.",
    plaza: starting_layout().plaza(),
    start: starting_plan.stance,
    // A falling chirp would pass for a tone, so that comes last.
    effects: [:falling_chirp, :rising_chirp, :flutter, :steady_tone],
  }
}
