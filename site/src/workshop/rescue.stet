// Opens a saved plaza. An earlier page let some pieces into the stairway by its corners, so a save
// that it accepted may not be valid today.
import ./clash { clash, distance_from }
import ./layout { Layout, Plan, is_valid, starting_layout, starting_plan }
import ./piece { Piece }

// A curved wall got in only if it passed within this many meters of a corner.
const corner_gap = 2e-5

// The layout of a saved plan, or the one that the workshop starts with if that's past mending.
pub fn layout_or_start(plan: Plan) -> Layout {
  claim if is_valid(plan) { identical(result.plan, plan) }

  // A plaza that's mended keeps all of its pieces and people where they were.
  claim identical(result.plan, Plan { ..plan, off: result.plan.off })
    or identical(result.plan, starting_plan)

  Layout(plan) catch _ {
    Layout(clear_of_steps(plan)) catch _ { starting_layout() }
  }
}

// Switches off each piece that has slipped into a stairway that's on.
fn clear_of_steps(plan: Plan) -> Plan {
  others = plan.pieces_on()
  var off = copy plan.off
  for index, piece in plan.pieces {
    if others.any(other => has_slipped_into(piece, other)) { off.add(index) }
  }

  Plan { ..plan, off }
}

fn has_slipped_into(piece: Piece, other: Piece) -> Bool {
  :stairway(stairs) = other else return false
  is_at_corner = stairs.corners().any(corner => distance_from(piece, corner) < corner_gap)
  (piece is :wall(_) | :hedge(_) or (piece is :curve(_) and is_at_corner))
    and clash(other, piece) is not none
}
