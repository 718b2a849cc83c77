// Builds plazas at random. Their pieces are close together, and often meet, cross or run in line.
import random { Rng }
import ../acoustics/beam { Clap }
import ../acoustics/shape { Line }
import ../acoustics/stairway { Stairway }
import ../acoustics/vector { Vector }
import ./layout { Layout, Plan, starting_plan }
import ./piece { Curve, Heading, Piece, on_grid, to_degree }
import ./rescue { layout_or_start }

// All that's built starts within `spread` meters of the map's middle, each way.
type Pen { generator: Rng, spread: F64, plan: Plan }

pub fn sketch(seed: Int, most_columns: Int, most_steps: Int) -> Layout {
  var pen = Pen {
    generator: random.new(seed),
    spread: 4.0 + F64(seed % 4) * 4.0,
    plan: Plan { pieces: [], stance: Clap { from: Vector(32.0, 20.0), bearing: 0.0 } },
  }

  pen.place_people()
  if pen.is_heads() { pen.add(1, it => it.stairway(most_steps)) }
  if pen.is_heads() { pen.add(1, it => it.curve()) }
  if pen.is_heads() { pen.add_room() }
  pen.add(pen.below(13), it => it.straight())
  pen.add(pen.below(most_columns + 1), it => :column(it.place()))
  layout_or_start(pen.plan)
}

// A clap at a column that's near the focus of a bowl, which sends its sound on as a beam to steps
// or a wall, and gathers it up again.
pub fn sketch_bowl(seed: Int) -> Layout {
  var pen = Pen { generator: random.new(seed), spread: 0.0, plan: starting_plan }
  (center, radius) = (Vector(22.0, 20.0), 12.0 + pen.within(5.0))
  post = on_grid(center + Vector(pen.within(1.0) - 0.55 * radius, pen.within(1.0)))
  bearing = to_degree(180.0 * F64(pen.below(2)) + pen.within(45.0))
  stance = Clap { from: post - Vector.toward(bearing) * (5.0 + pen.within(2.0)), bearing }
  pen.plan = Plan { pieces: [:column(post)], stance }

  pen.add(1, it => :curve(Curve { center, radius, from: 200.0 + it.within(30.0), to: 350.0 }))
  pen.add(1, it => {
    foot = Vector(40.0 + it.within(10.0), 20.0 + it.within(4.0))
    if it.below(4) == 0 {
      :wall(Line { from: foot - Vector(it.within(2.0), 12.0), to: foot + Vector(0.0, 12.0) })
    } else {
      :stairway(Stairway { foot, uphill: Heading.east.uphill, width: 16.0, steps: 24 })
    }
  })

  pen.add(pen.below(2), it => :column(center + Vector(it.within(5.0), it.within(5.0))))
  Layout(pen.plan)
}

fn Pen.below(edit self, limit: Int) -> Int { @generator.below(limit) }
fn Pen.is_heads(edit self) -> Bool { @below(2) == 0 }
fn Pen.within(edit self, meters: F64) -> F64 { (2.0 * @generator.float() - 1.0) * meters }

fn Pen.place(edit self) -> Vector { Vector(32.0 + @within(@spread), 20.0 + @within(@spread)) }

// People who stand on the grid and face a round bearing send rays exactly into seams and corners.
fn Pen.place_people(edit self) {
  (from, friend) = (@place(), @place())
  stance = if @is_heads() {
    Clap { from: on_grid(from), bearing: F64(45 * @below(8)) }
  } else {
    Clap { from, bearing: F64(@below(360)) }
  }

  @plan.stance = stance
  if @is_heads() {
    _ = @keep_if_valid(Plan { ..@plan, friend: on_grid(friend) })
  }
}

fn Pen.keep_if_valid(edit self, take plan: Plan) -> Bool {
  _ = Layout(plan) catch _ { return false }
  @plan = plan
  true
}

fn Pen.try_piece(edit self, piece: Piece) -> Bool {
  @keep_if_valid(Plan { ..@plan, pieces: @plan.pieces + [piece.snapped()] })
}

fn Pen.add(edit self, count: Int, make: fn(edit Pen) -> Piece) {
  for _ in 0..count {
    for _ in 0..20 {
      piece = make(edit self)
      if @try_piece(piece) { break }
    }
  }
}

fn Pen.add_room(edit self) {
  (east, south) = (@spread + F64(@below(3)), @spread + F64(@below(3)))
  corners = [Vector(-east, -south), Vector(east, -south), Vector(east, south), Vector(-east, south)]
  for i, corner in corners {
    middle = Vector(32.0, 20.0)
    _ = @try_piece(:wall(Line { from: middle + corner, to: middle + corners[(i + 1) % 4] }))
  }
}

fn Pen.straight(edit self) -> Piece {
  ends = @plan.pieces.flat_map(piece => match piece {
    :wall(line) | :hedge(line) => [line.from, line.to]
    :stairway(stairs) => [stairs.edge(1).from, stairs.edge(1).to]
    :curve(curve) => [curve.center, curve.arc().at(curve.from)]
    :column(_) => []
  })

  from = if ends.is_empty() or @is_heads() { on_grid(@place()) } else { ends[@below(ends.size)] }
  to = if @below(3) == 0 {
    @place()
  } else {
    from + Vector(F64(@below(3) - 1), F64(@below(3) - 1)) * F64(1 + @below(16))
  }

  if @below(6) == 0 { :hedge(Line { from, to }) } else { :wall(Line { from, to }) }
}

fn Pen.curve(edit self) -> Piece {
  from = F64(if @is_heads() { 90 * @below(4) } else { @below(360) })
  radius = 3.0 + @within(1.5 * @spread).abs()
  :curve(Curve { center: @place(), radius, from, to: from + F64(10 + @below(261)) })
}

fn Pen.stairway(edit self, most_steps: Int) -> Piece {
  :stairway(Stairway {
    foot: @place(),
    uphill: Heading.all[@below(4)].uphill,
    width: F64(4 + @below(17)),
    steps: 8 + @below(most_steps - 7),
    tread: 0.4 + @within(0.2),
    rise: 0.25 + @within(0.15),
  })
}
