import ./layout { starting_plan }
import ./samples { hedge }
import ./sketch { sketch }

test "the workshop can be filled with new pieces, and then refuses another of any sort" {
  var layout = Layout(Plan { ..starting_plan, pieces: [] })
  for (sort, count) in [(Sort.wall, 7), (:column, 16), (:hedge, 5), (:curve, 1), (:stairway, 1)] {
    for _ in 0..count { layout = with_new(layout, sort) }
  }

  expect layout.plan.pieces.size == 30 and layout.plan.stance == starting_plan.stance
  expect with_new(layout, each(Sort.all)) fails Refusal { .. }
}

test "a small stairway is found room where the usual one has none" {
  pieces = List.filled_by(12, i => hedge(5.0 * F64(i) + 4.0, 0.0, 5.0 * F64(i) + 4.0, 40.0))
  layout = with_new(Layout(Plan { ..starting_plan, pieces }), :stairway)
  expect layout.plan.pieces[12] is :stairway(stairs) and stairs.steps == 8
}

test "a new piece starts on, and goes over pieces that are off if there's no other room" {
  pieces = List.filled_by(12, i => hedge(5.0 * F64(i) + 4.0, 0.0, 5.0 * F64(i) + 4.0, 40.0))
  off = Set.of(List.filled_by(12, i => i))
  plan = with_new(Layout(Plan { ..starting_plan, pieces, off }), :stairway).plan
  expect plan.pieces_on() is [:stairway(stairs)] and stairs.steps == 40 and plan.off == off
}

test "a new column leaves the rest of a plaza as it was" (seed: u16) {
  before = sketch(seed, most_columns: 15, most_steps: 72)
  after = with_new(before, :column).plan
  expect (Plan { ..after, pieces: after.pieces[..after.pieces.size - 1] }) == before.plan
}
