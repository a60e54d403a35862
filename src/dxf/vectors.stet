// Points and placements in floats, which a drawing is worked out in until its final rounding.
import ../geometry { Point, max_coordinate }

pub data Vector { x: F64, y: F64 }

pub fn Vector.plus(self, other: Vector) -> Vector { Vector { x: @x + other.x, y: @y + other.y } }

pub fn Vector.times(self, factor: F64) -> Vector { Vector { x: @x * factor, y: @y * factor } }

// For a vector in nanometers. Returns none if it's off the sheet.
pub fn Vector.rounded(self) -> Point? { Point { x: try rounded(@x), y: try rounded(@y) } }

// Halves go away from zero, as in a plain list. A float may hold a decimal half as a little less,
// so it's first moved out by more than that error.
fn rounded(nanometers: F64) -> Int? {
  (nanometers * (1.0 + 2.0 * F64.epsilon())).round().to_int(-max_coordinate, max_coordinate)
}

// Where it puts the origin, and what a step along each axis becomes.
pub data Placement { origin: Vector, across: Vector, up: Vector }

pub fn Placement.scaled(x: F64, y: F64) -> Placement {
  Placement {
    origin: Vector { x: 0.0, y: 0.0 },
    across: Vector { x, y: 0.0 },
    up: Vector { x: 0.0, y },
  }
}

pub fn Placement.step(self, step: Vector) -> Vector {
  @across.times(step.x).plus(@up.times(step.y))
}

pub fn Placement.point(self, point: Vector) -> Vector { @origin.plus(@step(point)) }
