// The workshop's plaza and its people. There's no way to make one that isn't valid.
import json { Json }
import ../acoustics/beam { Clap }
import ../acoustics/plaza { Plaza, player_built_plaza }
import ../acoustics/vector { Vector }
import ../challenges/level { Zone, personal_space }
import ../challenges/plazas { temple_stairs }
import ./clash { clash, crowds }
import ./piece { Piece, to_degree }

// What someone would like to build, which may not be valid. `off` has the indexes of the pieces
// that are switched off.
pub data Plan { pieces: List<Piece>, stance: Clap, friend: Vector? = none, off: Set<Int> = Set() }
pub Plan is Json

pub const starting_plan = Plan {
  pieces: [:stairway(temple_stairs)],
  stance: Clap { from: Vector(32.0, 20.0), bearing: 90.0 },
}

pub fn Plan.is_on(self, index: Int) -> Bool { not @off.has(index) }

// The pieces that sound, people and other pieces can meet.
pub fn Plan.pieces_on(self) -> List<Piece> {
  claim identical(result, @on_before(@pieces.size))

  var found = List<Piece>()
  for index, piece in @pieces {
    if @is_on(index) { found.push(piece) }
  }

  found
}

spec fn Plan.on_before(self, end: Int) -> [Piece] {
  if end <= 0 or end > @pieces.size { return [] }
  if @is_on(end - 1) { @on_before(end - 1) + [@pieces[end - 1]] } else { @on_before(end - 1) }
}

pub fn Plan.switched(self, index: Int) -> Plan {
  // It flips just this switch, and moves nothing and nobody.
  claim every other: Int { (result.is_on(other) != @is_on(other)) == (other == index) }
  claim identical(result, Plan { ..self, off: result.off })

  // Switching off is never refused.
  claim if is_valid(self) and 0 <= index < @pieces.size and @is_on(index) { is_valid(result) }

  var plan = copy self
  if @is_on(index) { plan.off.add(index) } else { plan.off.swap_remove(index) }
  plan
}

// The later pieces move up the list, and take their switches with them.
pub fn Plan.without(self, index: Int) -> Plan {
  require 0 <= index < @pieces.size
  claim identical(result.pieces, @pieces[..index] + @pieces[index + 1..])
  claim every other in 0..result.pieces.size {
    result.is_on(other) == @is_on(if other < index { other } else { other + 1 })
  }

  var off = Set<Int>()
  for other in @off {
    invariant every now in 0..@pieces.size - 1 {
      was = if now < index { now } else { now + 1 }
      off.has(now) == (@off.has(was) and not _rest.has(was))
    }

    if other < index { off.add(other) }
    if other > index { off.add(other - 1) }
  }

  Plan { ..self, pieces: @pieces[..index] + @pieces[index + 1..], off }
}

pub data Refusal { reason: Text }

pub type Layout { pub readonly plan: Plan }
  claim is_valid(@plan)

pub spec fn is_valid(plan: Plan) -> Bool {
  plan.pieces.count(piece => piece is :wall(_) | :hedge(_)) <= 12
    and plan.pieces.count(piece => piece is :column(_)) <= 16
    and plan.pieces.count(piece => piece is :curve(_)) <= 1
    and plan.pieces.count(piece => piece is :stairway(_)) <= 1
    and plan.misplacement() is none
    and (every index in plan.off { 0 <= index < plan.pieces.size })
    and are_apart(plan)
    and every index, piece in plan.pieces {
      if plan.is_on(index) { plan.suits(piece) } else { piece.flaw() is none }
    }
}

spec fn Plan.suits(self, piece: Piece) -> Bool {
  piece.flaw() is none
    and not crowds(piece, @stance.from)
    and (if @friend is some(friend) { not crowds(piece, friend) })
}

spec fn are_apart(plan: Plan) -> Bool {
  every later in 0..plan.pieces.size {
    every earlier in 0..later {
      if plan.is_on(earlier) and plan.is_on(later) {
        clash(plan.pieces[earlier], plan.pieces[later]) is none
      }
    }
  }
}

pub fn Layout.new(take plan: Plan) -> Layout {
  // Every valid plan is accepted, just as it is.
  claim succeeds == is_valid(plan)
  claim if succeeds { identical(result.plan, plan) }

  if plan.excess() is some(reason) { fail Refusal { reason } }
  if plan.misplacement() is some(reason) { fail Refusal { reason } }
  if not plan.off.all(index => 0 <= index < plan.pieces.size) {
    fail Refusal { reason: "There's no such piece to switch off." }
  }

  for index, piece in plan.pieces {
    obstacle = if plan.is_on(index) { plan.obstacle_to(piece) } else { piece.flaw() }
    if obstacle is some(reason) { fail Refusal { reason } }
  }

  if first_clash(plan) is some(reason) { fail Refusal { reason } }
  Layout { plan }
}

pub fn starting_layout() -> Layout {
  Layout(starting_plan) catch e { panic("{e.reason}") }
}

// Why a piece couldn't stand among these people, even by itself.
fn Plan.obstacle_to(self, piece: Piece) -> Text? {
  claim (result is none) == @suits(piece)

  if piece.flaw() is some(reason) { return reason }
  if crowds(piece, @stance.from) { return in_the_way("You're", piece) }
  if @friend is some(friend) and crowds(piece, friend) {
    return in_the_way("Your friend is", piece)
  }

  none
}

fn first_clash(plan: Plan) -> Text? {
  claim (result is none) == are_apart(plan)

  for later in 0..plan.pieces.size {
    for earlier in 0..later {
      if not (plan.is_on(earlier) and plan.is_on(later)) { continue }
      if clash(plan.pieces[earlier], plan.pieces[later]) is some(reason) { return reason }
    }
  }

  none
}

fn in_the_way(who: Str, piece: Piece) -> Text {
  "{who} in the way. The {piece.sort().noun} has to be 0.9 m from everyone."
}

// Says which sort of piece there are too many of.
pub fn Plan.excess(self) -> Text? {
  if @pieces.count(piece => piece is :wall(_) | :hedge(_)) > 12 {
    "There can be only 12 walls and hedges together."
  } else if @pieces.count(piece => piece is :column(_)) > 16 {
    "There can be only 16 columns."
  } else if @pieces.count(piece => piece is :curve(_)) > 1 {
    "There can be only one curved wall."
  } else if @pieces.count(piece => piece is :stairway(_)) > 1 {
    "There can be only one stairway."
  } else {
    none
  }
}

// This is quicker than making the layout, which checks every pair of pieces again.
pub fn Plan.has_room_for(self, piece: Piece) -> Bool {
  @obstacle_to(piece) is none and @pieces_on().all(other => clash(other, piece) is none)
}

// People stand as they may in free play. Only a damaged save has them anywhere else.
fn Plan.misplacement(self) -> Text? {
  is_well_placed = has_ground_at(@stance.from)
    and @stance.bearing == to_degree(@stance.bearing)
    and (@friend.map(it => has_ground_at(it) and it.distance_to(@stance.from) >= personal_space)
      else true)
  if is_well_placed { none } else { "Nobody can stand there." }
}

fn has_ground_at(place: Vector) -> Bool { (Zone {}).nearest(place) == place }

pub fn Layout.plaza(self) -> Plaza {
  pieces = @plan.pieces_on()
  stairways = pieces.filter_map(piece => if piece is :stairway(it) { some(it) } else { none })
  player_built_plaza(pieces.filter_map(piece => piece.as_wall()), stairway: stairways.first())
}

// Removing a piece that's off makes no difference to the plaza that sound and people are given.
pub proof fn off_is_as_good_as_gone(layout: Layout, index: Int, removed: Layout) {
  require 0 <= index < layout.plan.pieces.size and not layout.plan.is_on(index)
  require identical(removed.plan, layout.plan.without(index))
  claim identical(removed.plaza(), layout.plaza())

  same_pieces_on(layout.plan, index, removed.plan.pieces.size)
}

proof fn same_pieces_on(plan: Plan, index: Int, end: Int) {
  require 0 <= index < plan.pieces.size and not plan.is_on(index) and 0 <= end < plan.pieces.size
  claim identical(
    plan.without(index).on_before(end),
    plan.on_before(if end < index { end } else { end + 1 }),
  )

  if end > 0 { same_pieces_on(plan, index, end - 1) }
}
