// Divides the plane into square cells, and hashes them.
import splitmix
import ./geometry { Point }

// A cell's side is 2^shift nanometers.
pub data Cells { shift: Shift }

pub type Shift = Int where 0 <= it < 62

// Cells that are 4 to 8 times the radius. Most searches then need only one or two of them.
pub fn Cells.for_radius(radius: Size) -> Cells { Cells { shift: (4 * radius).bit_width() } }

pub data Cell { column: Int, row: Int }

pub fn Cells.cell_of(self, point: Point) -> Cell {
  Cell { column: point.x >> @shift, row: point.y >> @shift }
}

pub fn Cells.hash(self, point: Point) -> u64 { @hash_of(@cell_of(point)) }

// Passes on the point's own cell, and each adjoining one that the radius reaches.
pub inline fn Cells.each_cell_near(self, point: Point, radius: Size, visit: fn(Cell)) {
  for column in ((point.x - radius) >> @shift)..=((point.x + radius) >> @shift) {
    for row in ((point.y - radius) >> @shift)..=((point.y + radius) >> @shift) {
      visit(Cell { column, row })
    }
  }
}

// Passes on the hashes of those cells.
pub inline fn Cells.each_near(self, point: Point, radius: Size, visit: fn(u64)) {
  @each_cell_near(point, radius, cell => visit(@hash_of(cell)))
}

fn Cells.hash_of(self, cell: Cell) -> u64 {
  splitmix.mix(u64.wrap(cell.column) *% splitmix.increment +% u64.wrap(cell.row * 64 + @shift))
}

// Maps a hash evenly onto a table of `count` buckets.
pub fn bucket(hash: u64, count: Size) -> Int { Int(hash.mul_high(u64(count))) }

test "a search reaches the cell of every point within its radius, on both sides of zero" {
  radius = each(0..4)
  cells = Cells.for_radius(radius)
  center = Point { x: each(-17, -16, -1, 0, 15, 16), y: each(-16, -1, 0, 14) }
  var visited = List<u64>()
  cells.each_near(center, radius, hash => visited.push(hash))
  expect visited.size <= 4
  for dx in -radius..=radius {
    for dy in -radius..=radius {
      expect visited.has(cells.hash(Point { x: center.x + dx, y: center.y + dy }))
    }
  }
}
