// What a test's generated places and bearings are made of.
import ./vector { Vector }

pub type Degrees = Int where 0 <= it < 360

// These are in tenths of a meter, and cover the map.
pub type Across = Int where 0 <= it <= 640
pub type Down = Int where 0 <= it <= 400

pub fn place_at(x: Across, y: Down) -> Vector { Vector(F64(x), F64(y)) / 10.0 }
