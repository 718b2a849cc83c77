import ./plaza { column, curved_wall }
import ./shape { Arc }

const center = Vector(30.0, 20.0)
const bowl: Wall = curved_wall(Arc(center, 15.0, start: 240.0, sweep: 60.0))

fn gains_for(ear: Vector, place: Vector) -> List<F64> {
  Focus([bowl], ear).gains(column(place).shape, ear.distance_to(place))
}

test "a bowl brings an ear all that it catches from the column across its center" {
  [straight, once] = gains_for(center + Vector(0.0, 2.0), center - Vector(0.0, 2.0))
    else panic("expected one bounce")

  // The bowl fills about a radian and returns 90%, where the ear fills a quarter of one.
  expect straight == 0.0 and once.is_near(3.6, 0.4)
}

test "it brings nothing from a column that's well off to the side" {
  expect gains_for(center + Vector(0.0, 2.0), center + Vector(0.0, 15.0)).is_empty()
}
