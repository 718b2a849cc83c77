// Picks chirps and flutters out of a list of arrivals, which is in order of time.
import ../acoustics/path { Arrival, combined_decibels }

// The gaps between echoes widen in a falling chirp, narrow in a rising one, and hold in a flutter.
pub type Rhythm = falling | rising | even

// Echoes that are this many microseconds apart are heard as a pitch, from 2 kHz down to 50 Hz.
const shortest_pitch_gap = 500
const longest_pitch_gap = 20_000

// Beyond that they're heard as a flutter, until they're so far apart as to be separate claps.
const longest_flutter_gap = 150_000

// Lengths are rounded to a millimeter, so a gap can seem to go this far the wrong way.
const rounding = 10

// The best unbroken row of echoes that has this rhythm. It matters most that it has `enough`
// echoes, then that it's loud enough, and then how far its pitch moves.
pub fn best_row(
  arrivals: [Arrival],
  rhythm: Rhythm,
  enough: Int,
  loud_enough: Int = 0,
) -> List<Arrival> {
  proved require enough >= 1
  claim result.is_empty() or keeps_time(result, rhythm)

  // Each echo in the row really arrived.
  claim every echo in result {
    any arrival in arrivals { identical(echo, arrival) }
  }

  // It skips no echo that stands out.
  claim result.is_empty() or is_row_of(result, standing_out(arrivals, rhythm))

  // No row that's long and loud enough is passed over for a worse one.
  claim every cents: Int {
    if has_row(arrivals, rhythm, enough, cents, loud_enough) {
      suffices(result, rhythm, enough, cents, loud_enough)
    }
  }

  echoes = standing_out(arrivals, rhythm)
  var best = List<Arrival>(), best_merit = merit_of([], rhythm, enough, loud_enough)
  for start in 0..echoes.size {
    invariant best_merit == merit_of(best, rhythm, enough, loud_enough)
    invariant every from in 0..start {
      every to in (from + 1)..=echoes.size {
        if keeps_time(echoes[from..to], rhythm) {
          merit_of(echoes[from..to], rhythm, enough, loud_enough) <= best_merit
        }
      }
    }

    for end in (start + 1)..=echoes.size {
      invariant best_merit == merit_of(best, rhythm, enough, loud_enough)
      invariant every from in 0..=start {
        every to in (from + 1)..=echoes.size {
          if (from < start or to < end) and keeps_time(echoes[from..to], rhythm) {
            merit_of(echoes[from..to], rhythm, enough, loud_enough) <= best_merit
          }
        }
      }

      row = echoes[start..end]
      if not has_rhythm(row, rhythm) {
        prove every to in end..=echoes.size { not keeps_time(echoes[start..to], rhythm) } by {
          stays_broken(row, echoes[start..to], rhythm)
        }

        break
      }

      merit = merit_of(row, rhythm, enough, loud_enough)
      if merit > best_merit {
        best = row
        best_merit = merit
      }
    }
  }

  best
}

fn merit_of(
  row: [Arrival],
  rhythm: Rhythm,
  enough: Int,
  loud_enough: Int,
) -> (Int, Bool, Int, Int) {
  (min(Int(row.size), enough), loudness(row) >= loud_enough, glide_cents(row, rhythm), row.size)
}

// More echoes can't mend a row whose rhythm has broken.
proof fn stays_broken(row: [Arrival], longer: [Arrival], rhythm: Rhythm) {
  require row.size <= longer.size and every i in 0..row.size { row[i].micros == longer[i].micros }
  claim keeps_time(row, rhythm) or not keeps_time(longer, rhythm)
}

// Some unbroken row of the echoes that stand out keeps the rhythm, and has all that's asked for.
pub spec fn has_row(
  arrivals: [Arrival],
  rhythm: Rhythm,
  count: Int,
  cents: Int,
  decibels: Int,
) -> Bool {
  echoes = standing_out(arrivals, rhythm)
  any start in 0..echoes.size {
    any end in (start + 1)..=echoes.size {
      keeps_time(echoes[start..end], rhythm)
        and suffices(echoes[start..end], rhythm, count, cents, decibels)
    }
  }
}

spec fn is_row_of(row: [Arrival], echoes: [Arrival]) -> Bool {
  any start in 0..echoes.size {
    any end in (start + 1)..=echoes.size { identical(row, echoes[start..end]) }
  }
}

spec fn suffices(row: [Arrival], rhythm: Rhythm, count: Int, cents: Int, decibels: Int) -> Bool {
  row.size >= count and glide_cents(row, rhythm) >= cents and loudness(row) >= decibels
}

// In decibels, for all of the echoes together. It's rounded down, so that a reading which looks
// like enough is enough.
pub fn loudness(echoes: [Arrival]) -> Int {
  if echoes.is_empty() { return 0 }
  combined_decibels(echoes.map(echo => echo.decibels)).floor().to_int_clamped(0)
}

// How far a row's pitch moves in the rhythm's direction, in hundredths of a semitone.
pub fn glide_cents(row: [Arrival], rhythm: Rhythm) -> Int {
  if row.size < 3 or rhythm == :even { return 0 }
  (first, last) = (gap_before(row, 1), gap_before(row, row.size - 1))
  (narrower, wider) = if rhythm == :falling { (first, last) } else { (last, first) }
  if wider <= narrower { return 0 }
  (1200.0 * (F64(wider) / F64(narrower)).log2()).floor().to_int_clamped(0)
}

pub fn gap_before(row: [Arrival], index: Int) -> Int {
  Int(row[index].micros) - row[index - 1].micros
}

// The three rhythms, in README.md's figures.
spec fn keeps_time(row: [Arrival], rhythm: Rhythm) -> Bool {
  every i in 1..row.size { is_on_time(row, i, rhythm) }
}

spec fn is_on_time(row: [Arrival], i: Int, rhythm: Rhythm) -> Bool {
  require 1 <= i < row.size

  gap = row[i].micros - row[i - 1].micros
  before = if i == 1 { gap } else { row[i - 1].micros - row[i - 2].micros }
  match rhythm {
    :falling => 500 <= before <= gap + 10 and gap <= 20_000 and 4 * gap <= 5 * before
    :rising => 500 <= gap <= before + 10 and before <= 20_000 and 4 * before <= 5 * gap
    :even => 20_000 < gap <= 150_000 and every j in 1..i {
      other = row[j].micros - row[j - 1].micros
      5 * gap <= 6 * other and 5 * other <= 6 * gap
    }
  }
}

fn has_rhythm(row: [Arrival], rhythm: Rhythm) -> Bool {
  claim result == keeps_time(row, rhythm)

  for i in 1..row.size {
    if not continues(row, i, rhythm) { return false }
  }

  true
}

// Whether the echo at this index keeps the rhythm of those before it.
fn continues(row: [Arrival], index: Int, rhythm: Rhythm) -> Bool {
  gap = gap_before(row, index)
  previous = gap_before(row, max(index - 1, 1))
  match rhythm {
    :falling => is_smooth_pitch(previous, gap)
    :rising => is_smooth_pitch(gap, previous)
    :even => longest_pitch_gap < gap <= longest_flutter_gap and matches_earlier_gaps(row, index)
  }
}

// A pitch that jumps by more than a quarter is a new note, and not a glide.
fn is_smooth_pitch(narrower: Int, wider: Int) -> Bool {
  shortest_pitch_gap <= narrower <= wider + rounding
    and wider <= longest_pitch_gap
    and 4 * wider <= 5 * narrower
}

// No gap of a flutter is more than a fifth longer than any other.
fn matches_earlier_gaps(row: [Arrival], index: Int) -> Bool {
  gap = gap_before(row, index)
  for i in 1..index {
    other = gap_before(row, i)
    if 5 * max(gap, other) > 6 * min(gap, other) { return false }
  }

  true
}

// The arrivals that an ear would pick out. Others neither make a rhythm nor spoil one.
fn standing_out(arrivals: [Arrival], rhythm: Rhythm) -> List<Arrival> {
  claim every echo in result {
    any arrival in arrivals { identical(echo, arrival) }
  }

  // An arrival is left out only if another hides it, or if one that's kept comes at the same
  // instant.
  spec instant = if rhythm == :even { 10_000 } else { 250 }
  claim every echo in result { not arrivals.any(other => hides(other, echo, instant)) }
  claim if every j in 0..arrivals.size {
    every i in 0..j { arrivals[i].micros <= arrivals[j].micros }
  } {
    every arrival in arrivals {
      arrivals.any(other => hides(other, arrival, instant))
        or any echo in result { 0 <= arrival.micros - echo.micros <= instant }
    }
  }

  blur = if rhythm == :even { longest_pitch_gap / 2 } else { shortest_pitch_gap / 2 }
  var echoes = List<Arrival>()
  for arrival in arrivals {
    if arrivals.any(other => hides(other, arrival, blur)) { continue }
    if echoes.last() is some(last) and Int(arrival.micros) - last.micros <= blur { continue }
    echoes.push(arrival)
  }

  echoes
}

// The closer together two sounds come, the less it takes for one to hide the other. In the round
// arcade, paths by two columns come about 12 dB under the chirp, and mustn't break it up.
fn hides(loud: Arrival, faint: Arrival, blur: Int) -> Bool {
  claim if result { loud.decibels > faint.decibels }

  apart = (Int(loud.micros) - faint.micros).abs()
  margin = if apart <= blur { 0.0 } else if apart <= longest_pitch_gap { 10.5 } else { 30.0 }
  loud.decibels > faint.decibels + margin
}
