// Names what an echo sounds like, where no challenge has asked for anything.
import ../acoustics/path { Arrival }
import ./goal { Goal }

pub table Effect | label: Str        | goal: Goal {
  falling_chirp  | "a falling chirp" | :chirp(:falling, 8, 300, 45)
  rising_chirp   | "a rising chirp"  | :chirp(:rising, 6, 300, 45)
  flutter        | "a flutter"       | :flutter(5, 45)
  // It's measured as a falling chirp, and misses only the glide.
  steady_tone    | "a steady tone"   | :chirp(:falling, 8, 300, 45)
}

pub fn recognize(arrivals: [Arrival]) -> Effect? {
  [Effect.falling_chirp, :rising_chirp, :flutter].first_where(
    effect => effect.goal.judge(arrivals).is_won()
  )
}

// Only the workshop names a steady tone.
pub fn recognize_with_tone(arrivals: [Arrival]) -> Effect? {
  if recognize(arrivals) is some(effect) { return effect }
  checks = Effect.steady_tone.goal.judge(arrivals).checks
  if checks.all(check => check.is_met() or check.unit == :cents) { :steady_tone } else { none }
}
