// Divides the plane into square tiles, and deals them into bins. A bin's scraps fit in one core's
// cache, and most of them meet nothing outside their own tile.
import ../geometry/cells { Cells, Shift }
import ../geometry/geometry { Coordinate, Point, Tolerance, no_farther }

const bin_bits = 10
pub const bin_count = 1 << bin_bits

pub type Bin = Int where 0 <= it < bin_count

// A tile is at least 134 mm across, and at least 256 cells.
const min_shift = 27
const min_cell_bits = 8

// Artwork often runs along an axis, so the borders are moved this many cells off them.
const offset_cells = 37

// A tile's side is 2^shift nanometers, and is a whole number of cells.
pub type Tiles {
  pub readonly tolerance: Tolerance,
  pub readonly cells: Cells,
  shift: Shift,
  offset: Size,
}

pub fn Tiles.new(tolerance: Tolerance) -> Tiles {
  claim result.tolerance == tolerance

  Tiles.of_cells(tolerance, max(min_cell_bits, min_shift - Cells.for_radius(tolerance).shift))
}

// Tiles that are 2^bits cells across.
pub fn Tiles.of_cells(tolerance: Tolerance, bits: Shift) -> Tiles {
  cells = Cells.for_radius(tolerance)
  Tiles { tolerance, cells, shift: cells.shift + bits, offset: offset_cells << cells.shift }
}

pub data Tile { column: Int, row: Int }

pub inline fn Tiles.tile_at(self, x: Coordinate, y: Coordinate) -> Tile {
  Tile { column: (x + @offset) >> @shift, row: (y + @offset) >> @shift }
}

pub inline fn Tile.bin(self) -> Bin {
  Int((u32.wrap(@column) *% 0x9e37_79b9 +% u32.wrap(@row) *% 0x6c8e_9cf5) >> (32 - bin_bits))
}

pub inline fn Tiles.bin(self, point: Point) -> Bin { @tile_at(point.x, point.y).bin() }

pub inline fn Tiles.are_together(self, a: Point, b: Point) -> Bool {
  claim result == (@tile_at(a.x, a.y) == @tile_at(b.x, b.y))

  have_same_high_bits(a.x + @offset, b.x + @offset, a.y + @offset, b.y + @offset, @shift)
}

// Whether everything within the tolerance of the point is in its own tile.
pub inline fn Tiles.is_inner(self, point: Point) -> Bool {
  claim every other: Point {
    if result and no_farther(point, other, @tolerance) {
      @tile_at(other.x, other.y) == @tile_at(point.x, point.y)
    }
  }

  (x, y) = (point.x + @offset, point.y + @offset)
  prove every other: Point {
    if no_farther(point, other, @tolerance) {
      (x - @tolerance) >> @shift <= (other.x + @offset) >> @shift <= (x + @tolerance) >> @shift
        and (y - @tolerance) >> @shift
          <= (other.y + @offset) >> @shift
          <= (y + @tolerance) >> @shift
    }
  } by {
    geometry.near_along_each_axis(point, other, @tolerance)
  }

  have_same_high_bits(x - @tolerance, x + @tolerance, y - @tolerance, y + @tolerance, @shift)
}

inline fn have_same_high_bits(x1: Int, x2: Int, y1: Int, y2: Int, shift: Shift) -> Bool {
  claim result == (x1 >> shift == x2 >> shift and y1 >> shift == y2 >> shift)

  ((x1 ^ x2) | (y1 ^ y2)) >> shift == 0
}

test "an inner point's neighbors are all in its tile, and so in its bin" (x: i8, y: i8) {
  tiles = Tiles.of_cells(2, each(0, 1))
  center = Point { x, y }
  corners = [(-2, -2), (2, 2)].map(((dx, dy)) => Point { x: center.x + dx, y: center.y + dy })
  expect tiles.is_inner(center) == corners.all(corner => tiles.are_together(center, corner))
  for corner in corners {
    expect not tiles.are_together(center, corner) or tiles.bin(corner) == tiles.bin(center)
  }
}
