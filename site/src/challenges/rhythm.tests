import ./samples { spaced }

const widening: List<Int> = [2000, 2400, 2900, 3400, 4000]

fn with_extra(arrivals: [Arrival], micros: Size, decibels: F64) -> List<Arrival> {
  (arrivals + [Arrival { micros, decibels }]).sorted_by(arrival => arrival.micros)
}

test "gaps that double are a fall of an octave, and no rise" {
  expect glide_cents(best_row(spaced(widening), :falling, 6), :falling) == 1200
  expect best_row(spaced(widening), :rising, 6).size == 2
}

test "gaps that halve are a rise of an octave, and no fall" {
  expect glide_cents(best_row(spaced(widening.reversed()), :rising, 6), :rising) == 1200
  expect best_row(spaced(widening.reversed()), :falling, 6).size == 2
}

test "readings are rounded down" {
  // A fifth is 701.96 cents, and five echoes of 60 dB come to 66.99.
  expect glide_cents(spaced([2000, 3000]), :falling) == 701
  expect glide_cents(spaced([3000, 2000]), :rising) == 701
  expect loudness(spaced([1, 1, 1, 1])) == 66
}

test "a sound hides a much fainter one within 20 ms of it, before or after" {
  faint = spaced([], decibels: 40.0)
  expect standing_out(with_extra(faint, each(80_000, 120_000), 60.0), :falling).size == 1
  expect standing_out(with_extra(faint, each(79_999, 120_001), 60.0), :falling).size == 2
}

test "of two echoes at the same instant, it's the louder that stands out" {
  arrivals = with_extra(spaced([]), each(99_800, 100_200), 61.0)
  expect standing_out(arrivals, :falling).map(echo => echo.decibels) == [61.0]
}

test "a steady tone, two notes and slow claps aren't chirps" {
  gaps = each([2000, 2000, 2000, 2000], [2000, 2000, 4000, 4000], [21_000, 24_000, 27_000, 30_000])
  expect glide_cents(best_row(spaced(gaps), :falling, 3), :falling) == 0
}

test "a long steady tone doesn't hide a chirp that's long enough" {
  arrivals = spaced(List.filled(20, 9000) + widening)
  expect glide_cents(best_row(arrivals, :falling, 6), :falling) == 1200
  expect best_row(arrivals, :falling, 7).size == 21
}

test "a stray echo spoils a chirp only if it's loud enough to hear" {
  expect best_row(with_extra(spaced(widening), 105_000, each(45.0, 49.4)), :falling, 6).size == 6
  expect best_row(with_extra(spaced(widening), 105_000, each(49.6, 55.0)), :falling, 6).size == 3
}

test "a chirp is lost under a far louder sound" {
  expect best_row(with_extra(spaced(widening), 10_000, 89.0), :falling, 6).size == 6
  expect best_row(with_extra(spaced(widening), 10_000, 91.0), :falling, 6).size == 1
}

test "a flutter's gaps are even, and neither limp, drift, buzz nor drag" {
  expect best_row(spaced([50_000, 60_000, 50_000, 60_000]), :even, 5).size == 5
  expect best_row(spaced([50_000, 61_000, 50_000, 61_000]), :even, 5).size == 2
  expect best_row(spaced([50_000, 58_000, 66_000, 76_000]), :even, 5).size == 3
  expect best_row(spaced(List.filled(4, each(20_000, 151_000))), :even, 5).size == 1
}

test "a steady tone isn't a flutter" {
  expect best_row(spaced(List.filled(99, each(2000, 7000, 10_000))), :even, 5).size == 1
}

test "two echoes that come together are one beat of a flutter" {
  arrivals = with_extra(spaced([50_000, 50_000, 50_000]), each(150_000, 153_000), each(60.0, 59.0))
  expect best_row(arrivals, :even, 5).size == 4
}
