import ../acoustics/path { Arrival }

// Echoes of one loudness, which start a tenth of a second after the clap and have these gaps.
pub fn spaced(gaps: [Int], decibels: F64 = 60.0) -> List<Arrival> {
  List.filled_by(gaps.size + 1, i => Arrival { micros: 100_000 + gaps[..i].sum(), decibels })
}
