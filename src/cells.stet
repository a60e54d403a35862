// Divides the plane into square cells, and hashes them.
import splitmix
import ./geometry { Point }

// A cell's side is 2^shift nanometers.
pub data Cells { shift: Shift }

pub type Shift = Int where 0 <= it < 62

// Cells that are 4 to 8 times the radius. Most searches then need only one or two of them.
pub fn Cells.for_radius(radius: Size) -> Cells { Cells { shift: (4 * radius).bit_width() } }

pub fn Cells.hash(self, point: Point) -> u64 { @hash_at(point.x >> @shift, point.y >> @shift) }

// Passes on the hash of the point's own cell, and of each adjoining one that the radius reaches.
pub inline fn Cells.each_near(self, point: Point, radius: Size, visit: fn(u64)) {
  for column in ((point.x - radius) >> @shift)..=((point.x + radius) >> @shift) {
    for row in ((point.y - radius) >> @shift)..=((point.y + radius) >> @shift) {
      visit(@hash_at(column, row))
    }
  }
}

fn Cells.hash_at(self, column: Int, row: Int) -> u64 {
  splitmix.mix(u64.wrap(column) *% splitmix.increment +% u64.wrap(row * 64 + @shift))
}

// Maps a hash evenly onto a table of `count` buckets.
pub fn bucket(hash: u64, count: Size) -> Int { Int(hash.mul_high(u64(count))) }

test "a search reaches the cell of every point within its radius, on both sides of zero" {
  radius = each(0..4)
  cells = Cells.for_radius(radius)
  center = Point { x: each(-17, -16, -1, 0, 15, 16), y: each(-16, -1, 0, 14) }
  var visited = List<u64>()
  cells.each_near(center, radius, hash => visited.push(hash))
  expect visited.size <= 4
  for dx in -radius..=radius {
    for dy in -radius..=radius {
      expect visited.has(cells.hash(Point { x: center.x + dx, y: center.y + dy }))
    }
  }
}
