// Picks chirps and flutters out of a list of arrivals, which is in order of time.
import ../acoustics/path { Arrival, combined_decibels }

// The gaps between echoes widen in a falling chirp, narrow in a rising one, and hold in a flutter.
pub type Rhythm = falling | rising | even

// Echoes that are this many microseconds apart are heard as a pitch, from 2 kHz down to 50 Hz.
const shortest_pitch_gap = 500
const longest_pitch_gap = 20_000

// Beyond that they're heard as a flutter, until they're so far apart as to be separate claps.
const longest_flutter_gap = 150_000

// Lengths are rounded to a millimeter, so a gap can seem to go this far the wrong way.
const rounding = 10

// The best unbroken row of echoes that has this rhythm. It matters most that it has `enough`
// echoes, then that it's loud enough, and then how far its pitch moves.
pub fn best_row(
  arrivals: [Arrival],
  rhythm: Rhythm,
  enough: Int,
  loud_enough: Int = 0,
) -> List<Arrival> {
  claim result.is_empty() or has_rhythm(result, rhythm)

  // A chirp's pitch never turns back, and a flutter never limps.
  claim every i in 2..result.size {
    growth = gap_before(result, i) - gap_before(result, i - 1)
    (rhythm != :falling or growth >= -10) and (rhythm != :rising or growth <= 10)
  }

  claim if rhythm == :even {
    every i in 1..result.size {
      every j in 1..result.size { 5 * gap_before(result, i) <= 6 * gap_before(result, j) }
    }
  }

  // Each echo in the row really arrived.
  claim every echo in result {
    any arrival in arrivals { identical(echo, arrival) }
  }

  echoes = standing_out(arrivals, rhythm)
  var best = List<Arrival>(), best_merit = (0, false, 0, 0)
  for start in 0..echoes.size {
    for end in (start + 1)..=echoes.size {
      row = echoes[start..end]
      if not has_rhythm(row, rhythm) { break }
      is_loud = loudness(row) >= F64(loud_enough)
      merit = (min(Int(row.size), enough), is_loud, glide_cents(row, rhythm), Int(row.size))
      if merit > best_merit {
        best = row
        best_merit = merit
      }
    }
  }

  best
}

// In decibels, for all of the echoes together.
pub fn loudness(echoes: [Arrival]) -> F64 {
  if echoes.is_empty() { 0.0 } else { combined_decibels(echoes.map(echo => echo.decibels)) }
}

// How far a row's pitch moves in the rhythm's direction, in hundredths of a semitone.
pub fn glide_cents(row: [Arrival], rhythm: Rhythm) -> Int {
  if row.size < 3 or rhythm == :even { return 0 }
  fall = 1200.0 * (F64(gap_before(row, row.size - 1)) / F64(gap_before(row, 1))).log2()
  (if rhythm == :falling { fall } else { -fall }).floor().to_int_clamped(0)
}

pub fn gap_before(row: [Arrival], index: Int) -> Int {
  Int(row[index].micros) - row[index - 1].micros
}

fn has_rhythm(row: [Arrival], rhythm: Rhythm) -> Bool {
  claim result == every i in 1..row.size { continues(row, i, rhythm) }

  for i in 1..row.size {
    if not continues(row, i, rhythm) { return false }
  }

  true
}

// Whether the echo at this index keeps the rhythm of those before it.
fn continues(row: [Arrival], index: Int, rhythm: Rhythm) -> Bool {
  gap = gap_before(row, index)
  previous = gap_before(row, max(index - 1, 1))
  match rhythm {
    :falling => is_smooth_pitch(previous, gap)
    :rising => is_smooth_pitch(gap, previous)
    :even => longest_pitch_gap < gap <= longest_flutter_gap and matches_earlier_gaps(row, index)
  }
}

// A pitch that jumps by more than a quarter is a new note, and not a glide.
fn is_smooth_pitch(narrower: Int, wider: Int) -> Bool {
  shortest_pitch_gap <= narrower <= wider + rounding
    and wider <= longest_pitch_gap
    and 4 * wider <= 5 * narrower
}

// No gap of a flutter is more than a fifth longer than any other.
fn matches_earlier_gaps(row: [Arrival], index: Int) -> Bool {
  gap = gap_before(row, index)
  for i in 1..index {
    other = gap_before(row, i)
    if 5 * max(gap, other) > 6 * min(gap, other) { return false }
  }

  true
}

// The arrivals that an ear would pick out. Others neither make a rhythm nor spoil one.
fn standing_out(arrivals: [Arrival], rhythm: Rhythm) -> List<Arrival> {
  claim every echo in result {
    any arrival in arrivals { identical(echo, arrival) }
  }

  blur = if rhythm == :even { longest_pitch_gap / 2 } else { shortest_pitch_gap / 2 }
  var echoes = List<Arrival>()
  for arrival in arrivals {
    if arrivals.any(other => hides(other, arrival, blur)) { continue }
    if echoes.last() is some(last) and Int(arrival.micros) - last.micros <= blur { continue }
    echoes.push(arrival)
  }

  echoes
}

// The closer together two sounds come, the less it takes for one to hide the other. In the round
// arcade, paths by two columns come about 12 dB under the chirp, and mustn't break it up.
fn hides(loud: Arrival, faint: Arrival, blur: Int) -> Bool {
  apart = (Int(loud.micros) - faint.micros).abs()
  margin = if apart <= blur { 0.0 } else if apart <= longest_pitch_gap { 10.5 } else { 30.0 }
  loud.decibels > faint.decibels + margin
}
