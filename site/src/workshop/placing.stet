// Finds room for a new piece.
import ../acoustics/plaza { whole_meters }
import ../acoustics/shape { Line }
import ../acoustics/stairway { Stairway }
import ../acoustics/vector { Vector }
import ./clash { distance_from }
import ./layout { Layout, Plan, Refusal }
import ./piece { Curve, Heading, Piece, Sort }

// A new piece goes as near to this as it can.
const favorite_place = Vector(24.0, 20.0)

// It keeps this many meters from the others if it can, on or off, so that it's easy to pick up.
const clearance = 2.5

// The layout with a new piece at the end of its list.
pub fn with_new(layout: Layout, sort: Sort) -> Layout {
  plan = layout.plan
  if (Plan { ..plan, pieces: plan.pieces + [blanks(sort)[0]] }).excess() is some(reason) {
    fail Refusal { reason }
  }

  var places = whole_meters().map(place => {
    is_tight = plan.pieces.any(piece => distance_from(piece, place) < clearance)
    (is_tight, place.distance_to(favorite_place), place)
  })

  places.sort_by(it => (it.0, it.1))
  for blank in blanks(sort) {
    for (_, _, place) in places {
      piece = blank.moved(place)
      if not plan.has_room_for(piece) { continue }
      return Layout(Plan { ..plan, pieces: plan.pieces + [piece] })
    }
  }

  fail Refusal { reason: "There's no room for a {sort.noun}. Move something first." }
}

// Pieces of this sort at the map's corner. The later ones are small, for a crowded plaza.
fn blanks(sort: Sort) -> List<Piece> {
  corner = Vector(0.0, 0.0)
  lines = [4.0, 0.5].map(half => Line { from: Vector(0.0, -half), to: Vector(0.0, half) })
  match sort {
    :wall => lines.map(line => :wall(line))
    :hedge => lines.map(line => :hedge(line))
    :column => [:column(corner)]
    :curve => [
      :curve(Curve { center: Vector(10.0, 0.0), radius: 10.0, from: 225.0, to: 315.0 }),
      :curve(Curve { center: Vector(3.0, 0.0), radius: 3.0, from: 260.0, to: 280.0 }),
    ]
    :stairway => {
      usual = Stairway { foot: corner, uphill: Heading.west.uphill, width: 10.0, steps: 40 }
      least = Stairway { ..usual, width: 4.0, steps: 8, tread: 0.2 }
      ([usual] + Heading.all.map(heading => Stairway { ..least, uphill: heading.uphill })).map(
        stairs => :stairway(stairs)
      )
    }
  }
}
