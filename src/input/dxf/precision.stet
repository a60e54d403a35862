// How close the pieces are to what was drawn, and how close two curves are if they're the same. All
// of these are in nanometers.
import ../../geometry/vectors { Vector }
import ../../sheet/records { Ends }

// How far a piece may be from its curve.
pub const max_error = 10_000.0

// Two points of curves that are this far apart only differ by a file's rounding.
pub const max_noise = 100.0

// The same, where either point may also have been rounded to a nanometer.
pub const max_slip = max_noise + 1.5

// One of those lengths, rounded up.
pub fn whole(length: F64) -> Int { length.ceil().to_int() else panic("a limit is finite") }

pub fn is_near(a: Vector, b: Vector) -> Bool { a.minus(b).length() <= max_slip }

pub fn start_of(piece: Ends) -> Vector { Vector { x: F64(piece[0]), y: F64(piece[1]) } }

pub fn end_of(piece: Ends) -> Vector { Vector { x: F64(piece[2]), y: F64(piece[3]) } }

// Whether the first n pieces always end near `corner(n)`.
pub fn have_corners(pieces: [Ends], corner: fn(Size) -> Vector) -> Bool {
  for n, ends in pieces {
    if not is_near(end_of(ends), corner(n + 1)) { return false }
  }

  true
}
