import ../acoustics/path { Arrival }
import ./stage { Stage }

// Echoes of one loudness, which start a tenth of a second after the clap and have these gaps.
pub fn spaced(gaps: [Int], decibels: F64 = 60.0) -> List<Arrival> {
  List.filled_by(gaps.size + 1, i => Arrival { micros: 100_000 + gaps[..i].sum(), decibels })
}

// Where each challenge's hint leads: meters east, meters south, and a bearing.
pub const winning_stances: List<(Stage, F64, F64, Int)> = [
  (:chirp, 32.0, 20.0, 90),
  (:flutter, 44.0, 21.0, 120),
  (:whisper, 7.0, 28.0, 355),
  (:arcade, 19.0, 20.0, 114),
  (:corner, 25.0, 7.0, 192),
  (:mirrors, 11.0, 20.0, 295),
  (:long_way, 18.0, 15.4, 90),
]
