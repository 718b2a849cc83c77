// The workshop's plaza and its people. There's no way to make one that isn't valid.
import json { Json }
import ../acoustics/beam { Clap }
import ../acoustics/plaza { Plaza, drawn_plaza }
import ../acoustics/vector { Vector }
import ../challenges/level { Zone, personal_space }
import ../challenges/plazas { temple_stairs }
import ./clash { clash, crowds }
import ./piece { Piece, to_degree }

// What someone would like to build, which may not be valid.
pub data Plan { pieces: List<Piece>, stance: Clap, friend: Vector? = none }
pub Plan is Json

pub const starting_plan = Plan {
  pieces: [:stairway(temple_stairs)],
  stance: Clap { from: Vector(32.0, 20.0), bearing: 90.0 },
}

pub data Refusal { reason: Text }

pub type Layout { pub readonly plan: Plan }
  claim is_valid(@plan)

spec fn is_valid(plan: Plan) -> Bool {
  plan.pieces.count(piece => piece is :wall(_) | :hedge(_)) <= 12
    and plan.pieces.count(piece => piece is :column(_)) <= 16
    and plan.pieces.count(piece => piece is :curve(_)) <= 1
    and plan.pieces.count(piece => piece is :stairway(_)) <= 1
    and plan.misplacement() is none
    and are_apart(plan.pieces)
    and every piece in plan.pieces { plan.suits(piece) }
}

spec fn Plan.suits(self, piece: Piece) -> Bool {
  piece.flaw() is none
    and not crowds(piece, @stance.from)
    and (if @friend is some(friend) { not crowds(piece, friend) })
}

spec fn are_apart(pieces: [Piece]) -> Bool {
  every later in 0..pieces.size {
    every earlier in 0..later { clash(pieces[earlier], pieces[later]) is none }
  }
}

pub fn Layout.new(take plan: Plan) -> Layout {
  // Every valid plan is accepted, just as it is.
  claim succeeds == is_valid(plan)
  claim if succeeds { identical(result.plan, plan) }

  if plan.excess() is some(reason) { fail Refusal { reason } }
  if plan.misplacement() is some(reason) { fail Refusal { reason } }
  for piece in plan.pieces {
    if plan.obstacle_to(piece) is some(reason) { fail Refusal { reason } }
  }

  if first_clash(plan.pieces) is some(reason) { fail Refusal { reason } }
  Layout { plan }
}

// Why a piece couldn't stand among these people, even by itself.
fn Plan.obstacle_to(self, piece: Piece) -> Text? {
  claim (result is none) == @suits(piece)

  if piece.flaw() is some(reason) { return reason }
  if crowds(piece, @stance.from) { return in_the_way("You're", piece) }
  if @friend is some(friend) and crowds(piece, friend) {
    return in_the_way("Your friend is", piece)
  }

  none
}

fn first_clash(pieces: [Piece]) -> Text? {
  claim (result is none) == are_apart(pieces)

  for later in 0..pieces.size {
    for earlier in 0..later {
      if clash(pieces[earlier], pieces[later]) is some(reason) { return reason }
    }
  }

  none
}

fn in_the_way(who: Str, piece: Piece) -> Text {
  "{who} in the way. The {piece.sort().noun} has to be 0.9 m from everyone."
}

// Says which sort of piece there are too many of.
pub fn Plan.excess(self) -> Text? {
  if @pieces.count(piece => piece is :wall(_) | :hedge(_)) > 12 {
    "There can be only 12 walls and hedges together."
  } else if @pieces.count(piece => piece is :column(_)) > 16 {
    "There can be only 16 columns."
  } else if @pieces.count(piece => piece is :curve(_)) > 1 {
    "There can be only one curved wall."
  } else if @pieces.count(piece => piece is :stairway(_)) > 1 {
    "There can be only one stairway."
  } else {
    none
  }
}

// This is quicker than making the layout, which checks every pair of pieces again.
pub fn Plan.has_room_for(self, piece: Piece) -> Bool {
  @obstacle_to(piece) is none and @pieces.all(other => clash(other, piece) is none)
}

// People stand as they may in free play. Only a damaged save has them anywhere else.
fn Plan.misplacement(self) -> Text? {
  is_well_placed = has_ground_at(@stance.from)
    and @stance.bearing == to_degree(@stance.bearing)
    and (@friend.map(it => has_ground_at(it) and it.distance_to(@stance.from) >= personal_space)
      else true)
  if is_well_placed { none } else { "Nobody can stand there." }
}

fn has_ground_at(place: Vector) -> Bool { (Zone {}).nearest(place) == place }

// The layout of a plan that may be damaged, or else the one that the workshop starts with.
pub fn layout_or_start(plan: Plan) -> Layout {
  Layout(plan) catch _ {
    Layout(starting_plan) catch e { panic("{e.reason}") }
  }
}

pub fn Layout.plaza(self) -> Plaza {
  stairways = @plan.pieces.filter_map(piece => if piece is :stairway(it) { some(it) } else { none })
  drawn_plaza(@plan.pieces.filter_map(piece => piece.as_wall()), stairway: stairways.first())
}
