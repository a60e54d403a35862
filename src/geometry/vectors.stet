// Points, steps and placements in floats. A DXF is worked out in them until its final rounding.
import math { tau }
import ./geometry { Point, max_coordinate }

pub data Vector { x: F64, y: F64 }

pub fn Vector.of(point: Point) -> Vector { Vector { x: F64(point.x), y: F64(point.y) } }

pub fn Vector.plus(self, other: Vector) -> Vector { Vector { x: @x + other.x, y: @y + other.y } }

pub fn Vector.minus(self, other: Vector) -> Vector { Vector { x: @x - other.x, y: @y - other.y } }

pub fn Vector.times(self, factor: F64) -> Vector { Vector { x: @x * factor, y: @y * factor } }

pub fn Vector.dot(self, other: Vector) -> F64 { @x * other.x + @y * other.y }

pub fn Vector.length(self) -> F64 { @x.hypot(@y) }

pub fn Vector.part_way_to(self, other: Vector, share: F64) -> Vector {
  @plus(other.minus(self).times(share))
}

// Whether this step leads to the left of another, by less than a quarter turn.
pub fn Vector.is_left_of(self, other: Vector) -> Bool {
  @dot(other) > 0.0 and other.x * @y > other.y * @x
}

// The angle in radians from this step to another, counterclockwise.
pub fn Vector.turn_to(self, other: Vector) -> F64 {
  (@x * other.y - @y * other.x).atan2(@dot(other))
}

// A step of 1, at an angle in turns. Quarter turns come out exactly.
pub fn Vector.toward(turns: F64) -> Vector {
  quarters = (4.0 * turns).round()
  angle = (turns - quarters / 4.0) * tau
  var step = Vector { x: angle.cos(), y: angle.sin() }
  for _ in 0..(quarters.floor_mod(4.0).to_int() else panic("an angle is finite")) {
    step = Vector { x: -step.y, y: step.x }
  }

  step
}

pub fn Vector.turned(self, turns: F64) -> Vector {
  step = Vector.toward(turns)
  Vector { x: @x * step.x - @y * step.y, y: @x * step.y + @y * step.x }
}

// For a vector in nanometers. Returns none if it's off the sheet.
pub fn Vector.rounded(self) -> Point? { Point { x: try rounded(@x), y: try rounded(@y) } }

// Halves go away from zero, as in a plain list. A float may hold a decimal half as a little less,
// so it's first moved out by more than that error.
fn rounded(nanometers: F64) -> Int? {
  (nanometers * (1.0 + 2.0 * F64.epsilon())).round().to_int(-max_coordinate, max_coordinate)
}

// Where it puts the origin, and what a step along each axis becomes.
pub data Placement { origin: Vector, across: Vector, up: Vector }

pub fn Placement.scaled(x: F64, y: F64) -> Placement {
  Placement {
    origin: Vector { x: 0.0, y: 0.0 },
    across: Vector { x, y: 0.0 },
    up: Vector { x: 0.0, y },
  }
}

pub fn Placement.step(self, step: Vector) -> Vector {
  @across.times(step.x).plus(@up.times(step.y))
}

pub fn Placement.point(self, point: Vector) -> Vector { @origin.plus(@step(point)) }

// Does `inner`, and then this.
pub fn Placement.after(self, inner: Placement) -> Placement {
  Placement { origin: @point(inner.origin), across: @step(inner.across), up: @step(inner.up) }
}

// The most that it multiplies any length by.
pub fn Placement.max_scale(self) -> F64 {
  ((@across.x + @up.y).hypot(@across.y - @up.x) + (@across.x - @up.y).hypot(@across.y + @up.x))
    / 2.0
}
