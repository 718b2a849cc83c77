// Judges a challenge. It's given the arrivals alone, so where someone stood can't sway it.
import ../acoustics/path { Arrival }
import ./rhythm { Rhythm, best_row, glide_cents, loudness }

// The ear adds up what comes within this many microseconds.
const moment = 50_000

pub type Least = Int where it >= 1

pub type Goal =
  | chirp(rhythm: Rhythm, echoes: Least, cents: Least, decibels: Least)
  | flutter(echoes: Least, decibels: Least)
  | from_afar(milliseconds: Least, decibels: Least)

pub type Unit = count | cents | decibels | milliseconds

pub data Check { label: Text, unit: Unit, reading: Int, least: Least }

pub fn Check.is_met(self) -> Bool { @reading >= @least }

// `echoes` are the arrivals that the readings were taken from.
pub data Verdict { echoes: List<Arrival>, checks: List<Check> }

pub fn Verdict.is_won(self) -> Bool { @checks.all(check => check.is_met()) }

pub fn Goal.judge(self, arrivals: [Arrival]) -> Verdict {
  claim if arrivals.is_empty() { not result.is_won() }
  claim every echo in result.echoes {
    any arrival in arrivals { identical(echo, arrival) }
  }

  // Nobody wins a chirp or a flutter with fewer echoes than it asks for.
  claim if result.is_won() and self is :chirp(_, least, _, _) { result.echoes.size >= least }
  claim if result.is_won() and self is :flutter(least, _) { result.echoes.size >= least }

  match self {
    :chirp(rhythm, echoes, cents, decibels) =>
      judge_chirp(arrivals, rhythm, echoes, cents, decibels)
    :flutter(echoes, decibels) => judge_flutter(arrivals, echoes, decibels)
    :from_afar(milliseconds, decibels) => judge_from_afar(arrivals, milliseconds, decibels)
  }
}

fn judge_chirp(
  arrivals: [Arrival],
  rhythm: Rhythm,
  count: Least,
  cents: Least,
  decibels: Least,
) -> Verdict {
  echoes = best_row(arrivals, rhythm, count, loud_enough: decibels)
  glide = if rhythm == :rising { "Rise in pitch" } else { "Fall in pitch" }
  checks: List<Check> = [
    Check { label: "Echoes in a row", unit: :count, reading: echoes.size, least: count },
    Check { label: glide, unit: :cents, reading: glide_cents(echoes, rhythm), least: cents },
    Check { label: "Loudness", unit: :decibels, reading: whole(loudness(echoes)), least: decibels },
  ]
  Verdict { echoes, checks }
}

fn judge_flutter(arrivals: [Arrival], count: Least, decibels: Least) -> Verdict {
  echoes = best_row(arrivals, :even, count, loud_enough: decibels)
  checks: List<Check> = [
    Check { label: "Even beats", unit: :count, reading: echoes.size, least: count },
    Check { label: "Loudness", unit: :decibels, reading: whole(loudness(echoes)), least: decibels },
  ]
  Verdict { echoes, checks }
}

fn judge_from_afar(arrivals: [Arrival], milliseconds: Least, decibels: Least) -> Verdict {
  echoes = loudest_moment(arrivals)
  silence = (arrivals.map(arrival => arrival.micros).min() else 0) / 1000
  checks: List<Check> = [
    Check {
      label: "Wait for first sound",
      unit: :milliseconds,
      reading: silence,
      least: milliseconds,
    },
    Check { label: "Loudness", unit: :decibels, reading: whole(loudness(echoes)), least: decibels },
  ]
  Verdict { echoes, checks }
}

fn loudest_moment(arrivals: [Arrival]) -> List<Arrival> {
  claim every echo in result {
    any arrival in arrivals { identical(echo, arrival) }
  }

  var best = List<Arrival>()
  for first in arrivals {
    group = arrivals.filter(arrival => first.micros <= arrival.micros < first.micros + moment)
    if loudness(group) > loudness(best) { best = group }
  }

  best
}

// Readings are rounded down, so that one which looks like enough is enough.
fn whole(decibels: F64) -> Int { decibels.floor().to_int_clamped(0) }
