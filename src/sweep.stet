// Finds every pair of points within the tolerance, with few branches that depend on the data.
//
// The points are hashed into slanted strips, each a little wider than the tolerance, and sorted by
// strip. So a point's partners are among the next few, and one vector comparison finds them.
import masks
import ./geometry { Point, Tolerance, is_within }

// How many points one comparison covers.
const lanes = 16

// Candidates are collected for this many points, and then measured.
const batch_size = 1024

// If the average point shares its strip with more than this, sweeping takes too long.
const max_in_strip = 4096

// A strip's number has this many bits of fraction.
const fraction_bits = 36

pub data TooDense {}

// Passes on each pair once, by their positions in `points`, leaving out those that aren't present.
pub inline fn each_pair(
  points: [Point],
  is_present: fn(Int) -> Bool,
  tolerance: Tolerance,
  visit: fn(u32, u32),
) {
  strips = Strips.new(points, is_present, tolerance)
  var candidates = List<(u32, u32)>()
  for start in 0..strips.size by batch_size {
    count = strips.find_candidates(start, min(start + batch_size, strips.size), edit candidates)
    for (a, b) in candidates[..count] {
      (first, second) = (strips.positions[a], strips.positions[b])
      if is_within(points[first], points[second], tolerance) { visit(first, second) }
    }
  }

  // The numbers of the strips wrap around, so the last one is next to the first.
  for first in strips.positions[strips.starts[strips.count - 1]..strips.size] {
    for second in strips.positions[..strips.starts[1]] {
      if is_within(points[first], points[second], tolerance) { visit(first, second) }
    }
  }
}

type Strips {
  count: Size,
  // How many points they have.
  size: Size,
  // Strip s has the slots from starts[s] up to starts[s + 1].
  starts: List<u32>,
  // The strip of the point at each position.
  homes: List<u32>,
  // The position and the mark of the point in each slot.
  positions: List<u32>,
  marks: List<u32>,
}

inline fn Strips.new(points: [Point], is_present: fn(Int) -> Bool, tolerance: Tolerance) -> Strips {
  count = 1 << points.size.bit_width().clamp(2, 64 - fraction_bits)

  // The strips slant by 17 degrees, which lettering seldom does. 28² + 96² is 100², so points
  // within the tolerance are less than a strip apart.
  scale = (1 << fraction_bits) / (tolerance + 1)
  (across, up) = (u64(scale * 28 / 100), u64(scale * 96 / 100))
  var starts = List.filled(count + 3, u32(0)), homes = List.filled(points.size, u32(0))
  for position, point in points {
    if not is_present(position) { continue }
    offset = u64.wrap(point.x) *% across +% u64.wrap(point.y) *% up
    home = Int(offset >> fraction_bits) & (count - 1)
    homes[position] = u32(home)
    starts[home + 2] += 1
  }

  var size = 0, comparisons = 0
  for edit start in starts {
    comparisons += Int(start) * start
    size += start
    start = u32(size)
  }

  if comparisons > max_in_strip * size { fail TooDense {} }

  // Filling a strip moves its start, which is one place late, up to the start of the next.
  shift = mark_shift(tolerance)
  var positions = List.filled(size, u32(0)), marks = List.filled(size + lanes, u32(0))
  for position, point in points {
    if not is_present(position) { continue }
    edit slot = starts[homes[position] + 1]
    positions[slot] = u32(position)
    marks[slot] = u32.wrap(point.x >> shift) +% (u32.wrap(point.y >> shift) <<% 16)
    slot += 1
  }

  Strips { count, size, starts, homes, positions, marks }
}

// A mark holds a rough x and y, in steps so large that the tolerance is under seven of them.
fn mark_shift(tolerance: Tolerance) -> Size { (tolerance / 7).bit_width() }

// It's true of any two points within the tolerance, and of few others.
inline fn may_be_near(a: u32, b: u32) -> Bool { (b -% a +% 0x0008_0008) & 0xfff0_fff0 == 0 }

// Lists pairs of slots that may be near each other, with the first from `start` up to `end`.
// Returns how many there are.
simd fn Strips.find_candidates(self, start: Size, end: Size, edit found: List<(u32, u32)>) -> Size {
  found.grow_to(batch_size + 1, (0, 0))
  var count = 0, rest = List<(u32, u32)>()
  for slot in start..end {
    mark = @marks[slot]
    limit = Int(@starts[@homes[@positions[slot]] + 2])
    var next = slot + 1
    var hits = @hits(mark, next, limit)

    // About half of the points have one hit and half have none, so the first takes no branch.
    found[count] = (u32(slot), u32(next + masks.first_set_bit(hits)))
    count += Int(hits != 0)
    hits = masks.clear_first_set_bit(hits)
    loop {
      while hits != 0 {
        rest.push((u32(slot), u32(next + masks.first_set_bit(hits))))
        hits = masks.clear_first_set_bit(hits)
      }

      next += lanes
      if next >= limit { break }
      hits = @hits(mark, next, limit)
    }
  }

  found.grow_to(count + rest.size, (0, 0))
  found[count..count + rest.size].copy_from(rest)
  count + rest.size
}

// Has a bit for each of the slots from `first` on, and below `limit`, that may be near the mark.
inline fn Strips.hits(self, mark: u32, first: Size, limit: Size) -> u64 {
  marks = @marks[first..first + lanes]
  u64(masks.bitmask_x16(k => may_be_near(mark, marks[k])))
    & ((u64(1) << min(limit - first, lanes)) - 1)
}
