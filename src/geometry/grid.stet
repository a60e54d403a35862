// A spatial hash that's built once, and finds the entries within a fixed radius of a point.
import parallel
import ./cells { Cell, Cells, bucket }
import ./geometry { Point, is_within }

pub data Entry<T: Plain> { point: Point, value: T }

pub type Grid<T: Plain> {
  // Sorted by bucket, so a pass over them finds each one's neighbors already in the cache.
  pub readonly entries: List<Entry<T>>,
  // Bucket b has the entries from starts[b] up to starts[b + 1].
  starts: List<u32>,
  cells: Cells,
  radius: Size,
}

pub fn Grid.new<T: Plain>(take entries: List<Entry<T>>, radius: Size) -> Grid<T> {
  cells = Cells.for_radius(radius)
  bucket_count = entries.size + 1
  parallel.sort_by_int(edit entries, entry => bucket(cells.hash(entry.point), bucket_count))

  var starts = List.filled(bucket_count + 1, u32(0))
  for entry in entries {
    starts[bucket(cells.hash(entry.point), bucket_count) + 1] += 1
  }

  for index in 1..starts.size { starts[index] += starts[index - 1] }

  Grid { entries, starts, cells, radius }
}

pub fn Grid.into_entries<T: Plain>(take self) -> List<Entry<T>> { take @entries }

// Passes on the position in `entries` of each one that's within the radius.
pub inline fn Grid.each_near<T: Plain>(self, point: Point, visit: fn(Int)) {
  // The radius reaches at most four cells, and two of them may share a bucket.
  var searched = [-1; 4], count = 0
  @cells.each_near(point, @radius, hash => {
    home = bucket(hash, @starts.size - 1)
    if searched.has(home) { return }
    searched[count] = home
    count += 1
    for slot in Int(@starts[home])..Int(@starts[home + 1]) {
      if is_within(point, @entries[slot].point, @radius) { visit(slot) }
    }
  })
}

pub fn Grid.has_near<T: Plain>(self, point: Point) -> Bool {
  var is_found = false
  @each_near(point, _ => { is_found = true })
  is_found
}

// The cells that have more than `limit` entries. A bucket may hold several cells, depending on the
// size of the grid, so each is counted by itself.
pub fn Grid.crowded_cells<T: Plain>(self, limit: Size) -> Set<Cell> {
  var crowded = Set<Cell>()
  for home in 0..@starts.size - 1 {
    (start, end) = (Int(@starts[home]), Int(@starts[home + 1]))
    if end - start <= limit { continue }
    var uncounted = @entries[start..end].map(entry => @cells.cell_of(entry.point))
    while uncounted.size > limit {
      (cell, size) = (uncounted[0], uncounted.size)
      uncounted.retain(other => other != cell)
      if size - uncounted.size > limit { crowded.add(cell) }
    }
  }

  crowded
}

// Whether a search would look through one of these cells.
pub fn Grid.reaches_any<T: Plain>(self, point: Point, cells: Set<Cell>) -> Bool {
  if cells.is_empty() { return false }
  var is_found = false
  @cells.each_cell_near(point, @radius, cell => { is_found = is_found or cells.has(cell) })
  is_found
}

// Collects entries that each have a radius of their own, up to a limit. Those whose radii have the
// same number of bits share a grid, so that tiny scraps get tiny cells.
pub type Levels<T: Plain> { limit: Size, by_bits: List<List<Entry<T>>> }

pub fn Levels.new<T: Plain>(limit: Size) -> Levels<T> {
  Levels { limit, by_bits: List.filled(limit.bit_width() + 1, []) }
}

pub inline fn Levels.add<T: Plain>(edit self, point: Point, radius: Size, value: T) {
  @by_bits[radius.bit_width()].push(Entry { point, value })
}

// Each grid's radius is at least that of its entries. The finest comes first.
pub fn Levels.into_grids<T: Plain>(take self) -> List<Grid<T>> {
  var grids = List<Grid<T>>()
  for bits, level in take @by_bits {
    if not level.is_empty() { grids.push(Grid.new(level, min((1 << bits) - 1, @limit))) }
  }

  grids
}

test "a search finds exactly the entries within the radius" (spots: List<(i8, i8)>, radius: u8) {
  points = spots.map(((x, y)) => Point { x, y })
  grid = Grid.new(List.filled_by(points.size, n => Entry { point: points[n], value: n }), radius)
  for center in points {
    var found = Set<Int>()
    grid.each_near(center, slot => { expect found.add(grid.entries[slot].value) })
    for n, point in points {
      squared = (point.x - center.x).pow(2) + (point.y - center.y).pow(2)
      expect found.has(n) == (squared <= Int(radius).pow(2))
    }
  }
}
