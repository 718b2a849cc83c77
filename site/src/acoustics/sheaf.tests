import random
import ./plaza { Wall, column, curved_wall, flat_wall, hedge }
import ./shape { Arc }

const eastward = Clap { from: Vector(10.0, 20.0), bearing: 90.0 }

fn by_way_of(walls: [Wall], past: [Wall] = []) -> List<Sheaf> {
  plaza = Plaza(walls + past)
  var sheaves: List<Sheaf> = [Sheaf(eastward)]
  for index, wall in walls {
    sheaves = sheaves.flat_map(sheaf => sheaf.off(plaza, :wall(index, wall.kind), wall.shape))
  }

  sheaves
}

// The bearings at which each sheaf's first and last rays left the clap.
fn bearings(sheaves: [Sheaf]) -> List<(F64, F64)> {
  sheaves.map(sheaf => {
    all = sheaf.probes.map(probe => eastward.bearing_of(probe.number).round_to(4))
    (all[0], all[all.size - 1])
  })
}

test "a sheaf ends where its wall does, or where the clap does" {
  expect bearings(by_way_of([flat_wall(20.0, 19.0, 20.0, 40.0)])) == [(84.2894, 105.0)]
  expect by_way_of([flat_wall(5.0, 19.0, 5.0, 21.0)]).is_empty()
}

test "a sheaf is dropped only if all of it is hidden" {
  wall = flat_wall(30.0, 19.0, 30.0, 21.0)
  expect by_way_of([wall], past: [hedge(20.0, 19.4, 20.0, 20.6)]).is_empty()
  (north, south) = each((19.51, 20.6), (19.4, 20.49))
  expect by_way_of([wall], past: [hedge(20.0, north, 20.0, south)]).size == 1
}

test "a column takes the rays from one side of it to the other, and sends them all round" {
  sheaves = by_way_of([column(Vector(30.0, 20.0))])
  expect bearings(sheaves) == [(88.854, 91.146)]

  directions = sheaves[0].probes.map(probe => probe.ray.direction)
  for bearing in 0..360 by 10 {
    expect directions.any(direction => direction.dot(Vector.toward(F64(bearing))) > 0.92)
  }
}

test "a second column is found, though it falls between two rays of the fan" {
  [sheaf] =
    by_way_of([column(Vector(50.0, 20.0)), column(Vector(10.0, 26.0))]) else panic("not one")
  expect sheaf.probes.all(probe => 180.4 < probe.number < 180.6)
}

test "rays that meet the back and the front of a curved wall are separate sheaves" {
  // The bowl opens northward, and the clap looks into it over its near rim.
  bowl = Arc(Vector(30.0, 21.0), 2.0, start: 90.0, sweep: 180.0)
  expect bearings(by_way_of([curved_wall(bowl)])) == [(92.6026, 93.1798), (93.1798, 98.5944)]
}

// Each clap comes from within two meters of the wall's circle, or seems to in a mirror or a column,
// and runs roughly along it.
test "a sheaf finds every ray that meets a curved wall, however it grazes it" (seed: u32) {
  set_time_limit(120s)
  var dice = random.new(seed)
  for _ in 0..10 {
    radius = 3.0 + 27.0 * dice.float()
    arc = Shape.arc(Arc(Vector(0.0, radius), radius, start: 90.0 / radius, sweep: 60.0))
    source = Vector(0.0, -2.0 * dice.float().powi(2))
    bearing = 70.0 + 60.0 * dice.float()
    north = source - Vector(0.0, 0.4)
    (clap, mirrors): (Clap, List<Wall>) = match dice.below(3) {
      0 => (Clap { from: source, bearing }, [])
      1 => (
        Clap { from: source + Vector(1.0, 0.0), bearing: 360.0 - bearing },
        [flat_wall(0.5, -9.0, 0.5, 9.0)],
      )
      else => (Clap { from: north - Vector.toward(bearing) * 4.0, bearing }, [column(north)])
    }

    var sheaf = Sheaf(clap)
    for wall in mirrors {
      sheaf = sheaf.off(Plaza([]), :wall(0, wall.kind), wall.shape)[0]
    }

    (whole, spans) = (sheaf.span(), sheaf.spans_meeting(arc))
    for i in 1..200 {
      number = whole.first + (whole.last - whole.first) * F64(i) / 200.0
      ray = (sheaf.probe(number) else panic("it's in the sheaf")).ray
      expect spans.any(span => span.first <= number <= span.last) == (arc.hit_by(ray) is not none)
    }
  }
}

// A bowl folds the clap where it brings it to a point, so the ray that goes farthest to one side is
// not at the clap's edge. Here a hedge ends a millimeter short of that ray.
test "a sheaf is kept if any of it gets past a hedge, even where a bowl has folded it" (seed: u32) {
  var dice = random.new(seed)
  bowl = curved_wall(Arc(Vector(20.0, 20.0), 15.0, start: 200.0, sweep: 170.0))
  from = Vector(14.0 + 2.0 * dice.float(), 18.0 + 4.0 * dice.float())
  clap = Clap { from, bearing: 250.0 + 40.0 * dice.float() }
  sheaf = Sheaf(clap).off(Plaza([bowl]), :wall(0, :curved), bowl.shape)[0]
  (line, wall) = (flat_wall(40.0, 0.0, 40.0, 40.0).shape, flat_wall(41.0, 0.0, 41.0, 40.0))
  souths = List.filled_by(359, i => F64(i + 1)).filter_map(number => {
    ray = (try sheaf.probe(number)).ray
    ray.at(try line.hit_by(ray)).y
  })

  (least, most) = (souths.min() else panic("some get there"), souths.max() else panic("some do"))
  for screen in [hedge(40.0, least + 0.001, 40.0, 40.0), hedge(40.0, 0.0, 40.0, most - 0.001)] {
    expect not sheaf.off(Plaza([screen, wall]), :wall(1, :flat), wall.shape).is_empty()
  }
}
