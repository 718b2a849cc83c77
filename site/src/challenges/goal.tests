import ./samples { spaced }

fn readings(goal: Goal, arrivals: [Arrival]) -> List<Int> {
  goal.judge(arrivals).checks.map(check => check.reading)
}

test "a chirp is won only when it's long, deep and loud enough" {
  // Six echoes of 60 dB come to 67.8 dB.
  arrivals = spaced([2000, 2400, 2900, 3400, 4000])
  expect readings(:chirp(:falling, 6, 1200, 67), arrivals) == [6, 1200, 67]
  expect Goal.chirp(:falling, 6, 1200, 67).judge(arrivals).is_won()
  expect not Goal.chirp(:falling, 7, 1200, 67).judge(arrivals).is_won()
  expect not Goal.chirp(:falling, 6, 1201, 67).judge(arrivals).is_won()
  expect not Goal.chirp(:falling, 6, 1200, 68).judge(arrivals).is_won()
  expect not Goal.chirp(:rising, 6, 1200, 67).judge(arrivals).is_won()
}

test "a flutter has to be heard as well as even" {
  expect Goal.flutter(4, 66).judge(spaced([40_000, 40_000, 40_000])).is_won()
  expect readings(:flutter(4, 66), spaced([40_000, 40_000, 40_000], decibels: 50.0)) == [4, 56]
}

test "a whisper adds up what comes within a twentieth of a second" {
  expect readings(:from_afar(100, 63), spaced([49_999])) == [100, 63]
  expect readings(:from_afar(100, 63), spaced([50_000])) == [100, 60]
  expect readings(:from_afar(100, 63), spaced([90_000, 0])) == [100, 63]
}

test "a sound from close by is no whisper from afar, whatever follows it" {
  near = [Arrival { micros: 99_999, decibels: 30.0 }]
  expect Goal.from_afar(100, 60).judge(spaced([1000])).is_won()
  expect not Goal.from_afar(100, 60).judge(near[..] + spaced([1000])).is_won()
}

test "a deep chirp that's too faint doesn't hide one that wins" {
  faint = spaced([2000, 2400, 2900], decibels: 40.0)
  loud = spaced([2000, 2100, 2200]).map(echo => Arrival { ..echo, micros: echo.micros + 90_000 })
  expect Goal.chirp(:falling, 4, 100, 60).judge(faint + loud).is_won()
}
