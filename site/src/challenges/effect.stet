// Names what an echo sounds like, where no challenge has asked for anything.
import ../acoustics/path { Arrival }
import ./goal { Goal }

pub table Effect | label: Str        | goal: Goal {
  falling_chirp  | "a falling chirp" | :chirp(:falling, 8, 300, 45)
  rising_chirp   | "a rising chirp"  | :chirp(:rising, 6, 300, 45)
  flutter        | "a flutter"       | :flutter(5, 45)
  steady_tone    | "a steady tone"   | :tone(8, 45)
}

// The first of these effects whose goal is met.
pub fn recognize(arrivals: [Arrival], effects: [Effect]) -> Effect? {
  effects.first_where(effect => effect.goal.judge(arrivals).is_won())
}
