// Finds every pair of points within the tolerance, with few branches that depend on the data.
//
// The points are hashed into slanted strips, each a little wider than the tolerance, and sorted by
// strip. So a point's partners are among the next few, and one vector comparison finds them.
import masks
import ../geometry/cells { Shift }
import ../geometry/geometry { Point, Tolerance, is_close, no_farther }

// How many points one comparison covers.
const lanes = 16

// Candidates are collected for this many points, and then measured.
const batch_size = 1024

// If the average point has to be compared with more than this, sweeping takes too long.
const max_in_reach = 4096

// A strip's number has this many bits of fraction.
const fraction_bits = 36

pub data TooDense {}

// Passes on each pair once, by their positions in `points`, leaving out those that aren't present.
pub inline fn each_pair(
  points: [Point],
  is_present: fn(Int) -> Bool,
  tolerance: Tolerance,
  visit: fn(u32, u32),
) {
  strips = Strips.new(points, is_present, tolerance)
  var candidates = List<(u32, u32)>()
  for batch in 0..strips.batch_count() {
    count = strips.find_candidates(batch, edit candidates)
    for (first, second) in candidates[..count] {
      if is_close(points[first], points[second], tolerance) { visit(first, second) }
    }
  }
}

type Strips {
  count: Size,
  // Strip s has the slots from starts[s] up to starts[s + 1].
  starts: List<u32>,
  // The position and the mark of the point in each slot. Both lists have some padding after `size`.
  size: Size,
  positions: List<u32>,
  marks: List<u32>,
  // The strips where some point has more to be compared with than one vector holds.
  full: List<u32>,
}

inline fn Strips.new(points: [Point], is_present: fn(Int) -> Bool, tolerance: Tolerance) -> Strips {
  count = 1 << (points.size / 2).bit_width().clamp(2, 64 - fraction_bits)

  // The strips slant by 17 degrees, which lettering seldom does. 28² + 96² is 100², so points
  // within the tolerance are less than a strip apart. Those that aren't present go after the last.
  scale = (1 << fraction_bits) / (tolerance + 1)
  (across, up) = (u64(scale * 28 / 100), u64(scale * 96 / 100))
  (shift, mask, nowhere) = (mark_shift(tolerance), u32(count - 1), u32(count))
  var homes = List.filled(points.size, u32(0)), marks = List.filled(points.size, u32(0))
  for position in 0..points.size {
    (x, y) = (points[position].x, points[position].y)
    home = u32((u64.wrap(x) *% across +% u64.wrap(y) *% up) >> fraction_bits) & mask
    homes[position] = if is_present(position) { home } else { nowhere }
    marks[position] = mark_at(x, y, shift)
  }

  Strips.sorted(homes, marks, count)
}

fn Strips.sorted(homes: [u32], unsorted_marks: [u32], count: Size) -> Strips {
  require homes.size == unsorted_marks.size

  var starts = List.filled(count + 3, u32(0)), total: u32 = 0
  for home in homes { starts[Int(home) + 2] += 1 }
  for edit start in starts {
    total += start
    start = total
  }

  // Filling a strip moves its start, which is one place late, up to the start of the next.
  var positions = List.filled(homes.size + lanes + 1, u32(0))
  var marks = List.filled(positions.size, u32(0))
  for position, home in homes {
    slot = starts[Int(home) + 1]
    starts[Int(home) + 1] = slot + 1
    (positions[slot], marks[slot]) = (u32(position), unsorted_marks[position])
  }

  size = Int(starts[count])
  starts[count + 1] = starts[count]
  var full = List<u32>(), comparisons = 0
  for strip in 0..count {
    reached = Int(starts[strip + 2]) - starts[strip]
    if reached <= lanes + 1 { continue }
    full.push(u32(strip))
    comparisons += reached * (starts[strip + 1] - starts[strip])
  }

  if comparisons > max_in_reach * size { fail TooDense {} }
  Strips { count, starts, size, positions, marks, full }
}

// A mark holds a rough x and y, in steps so large that the tolerance is under seven of them.
fn mark_shift(tolerance: Tolerance) -> Shift { (tolerance / 7).bit_width() }

inline fn mark_at(x: Int, y: Int, shift: Shift) -> u32 {
  u32.wrap(x >> shift) +% (u32.wrap(y >> shift) <<% 16)
}

// It's true of any two points within the tolerance, and of few others.
inline fn may_be_near(a: u32, b: u32) -> Bool { (b -% a +% 0x0008_0008) & 0xfff0_fff0 == 0 }

pub proof fn marks_miss_no_pair(a: Point, b: Point, tolerance: Tolerance) {
  require no_farther(a, b, tolerance)
  claim may_be_near(
    mark_at(a.x, a.y, mark_shift(tolerance)),
    mark_at(b.x, b.y, mark_shift(tolerance)),
  )

  spec shift = mark_shift(tolerance)
  prove (a.x - b.x).abs() <= tolerance and (a.y - b.y).abs() <= tolerance
  prove -7 <= (b.x >> shift) - (a.x >> shift) <= 7
  prove -7 <= (b.y >> shift) - (a.y >> shift) <= 7
}

// Each point is compared with the next vector of them, a batch at a time. Then each full strip is a
// batch, and so is the seam where the strips' numbers wrap around.
fn Strips.batch_count(self) -> Size { @size.ceil_div(batch_size) + @full.size + 1 }

// Lists pairs of positions that may be near each other, and returns how many there are.
fn Strips.find_candidates(self, batch: Size, edit found: List<(u32, u32)>) -> Size {
  start = batch * batch_size
  if start < @size {
    return @compare_nearby(start, min(start + batch_size, @size), edit found)
  }

  found.clear()
  if @full.get(batch - @size.ceil_div(batch_size)) is some(strip) {
    @compare_distant(@starts[strip], @starts[strip + 1], 0, @starts[strip + 2], edit found)
  } else {
    @compare_distant(0, @starts[1], @starts[@count - 1], @size, edit found)
  }

  found.size
}

simd fn Strips.compare_nearby(self, start: Size, end: Size, edit found: List<(u32, u32)>) -> Size {
  found.grow_to(batch_size + 1, (0, 0))
  var count = 0, rest = List<(u32, u32)>()
  (marks, positions) = (@marks[start..end + lanes + 1], @positions[start..end + lanes + 1])
  last = @size - 1 - start
  edit firsts = found[..batch_size + 1]
  for slot in 0..end - start {
    var hits = hits_among(marks[slot + 1..slot + 1 + lanes], marks[slot])
    if last - slot < lanes { hits &= (u64(1) << (last - slot)) - 1 }

    // About half of the points have one hit and half have none, so the first takes no branch.
    first = masks.first_set_bit(hits | (1 << lanes))
    firsts[count] = (positions[slot], positions[slot + 1 + first])
    count += 1 - first / lanes
    hits = masks.clear_first_set_bit(hits)
    while hits != 0 {
      rest.push((positions[slot], positions[slot + 1 + masks.first_set_bit(hits)]))
      hits = masks.clear_first_set_bit(hits)
    }
  }

  found.grow_to(count + rest.size, (0, 0))
  found[count..count + rest.size].copy_from(rest)
  count + rest.size
}

// Compares the slots from `start` up to `end` with those from `first` up to `limit` that
// `compare_nearby` didn't get to.
simd fn Strips.compare_distant(
  self,
  start: Size,
  end: Size,
  first: Size,
  limit: Size,
  edit found: List<(u32, u32)>,
) {
  for slot in start..end {
    for next in max(first, slot + 1 + lanes)..limit by lanes {
      var hits = hits_among(@marks[next..next + lanes], @marks[slot])
      hits &= (u64(1) << min(limit - next, lanes)) - 1
      while hits != 0 {
        found.push((@positions[slot], @positions[next + masks.first_set_bit(hits)]))
        hits = masks.clear_first_set_bit(hits)
      }
    }
  }
}

// Has a bit for each of the marks that may be near this one.
inline fn hits_among(marks: [u32], mark: u32) -> u64 {
  require marks.size == lanes

  u64(masks.bitmask_x16(k => may_be_near(mark, marks[k])))
}
