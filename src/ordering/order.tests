import random
import ../geometry/ends { End }
import ../geometry/geometry { Point }
import ../joining/runs { Run }
import ../paths/cuts
import ../sheet/tiles { Tiles }
import ../testing/drawing { drawn, polygon, scraps_of, sheet_of, square }

// Makes a closed cut of each shape, and returns the shapes' positions in the order that they're
// cut.
fn cutting_order(shapes: [List<[Int; 4]>]) -> List<Int> {
  segments = drawn(shapes.flatten())
  sheet = sheet_of(segments, Tiles.new(0))
  scraps = scraps_of(sheet)
  points = segments.flat_map(segment => [segment.from, segment.to])
  var all = List<Run>(), partners = List<End>(), first = 0, scratch = List<Point>()
  for index, shape in shapes {
    chain = List.filled_by(shape.size, n => u32(2 * (first + n)))
    all.push(Run.new(sheet, scraps, points, chain, edit scratch))
    partners.extend([u32(2 * index + 1), u32(2 * index)])
    first += shape.size
  }

  arrange(sheet, cuts.trace(sheet, all, partners)).map(measured => {
    all.find_where(run => run.entries.sorted() == measured.cut.entries().sorted())
      else panic("a cut was changed")
  })
}

fn expect_inner_first(inner: [[Int; 4]], outer: [[Int; 4]]) {
  expect cutting_order([inner.list(), outer.list()]) == [0, 1]
  expect cutting_order([outer.list(), inner.list()]) == [1, 0]
}

test "nested shapes go from the inside out, and neighbors from left to right" {
  shapes = [square(200, 0, 90), square(0, 0, 90), square(10, 10, 70), square(20, 20, 50)]
  expect cutting_order(shapes) == [3, 2, 1, 0]
}

test "a shape that touches the one around it goes first, even if jitter pushes it over the edge" {
  over = each(0, 1, 5)
  diamond = polygon([(-over, 50), (50, -over), (100 + over, 50), (50, 100 + over)])
  expect_inner_first(diamond, square(0, 0, 100))
  expect_inner_first(polygon([(80, 40), (100 + over, 50), (80, 60)]), square(0, 0, 100))
}

test "a dent too small for the scan lines still counts" {
  side = 1_000_000
  dented = polygon([(0, 0), (side / 2, 1), (side, 0), (side, side), (0, side)])
  expect_inner_first(dented, square(0, 0, side))
}

test "a star that winds twice goes before the frame through its tips" {
  tips = [(1000, 0), (623, 782), (-223, 975), (-901, 434), (-901, -434), (-223, -975), (623, -782)]
  expect_inner_first(polygon(List.filled_by(7, n => tips[2 * n % 7])), polygon(tips))
}

test "a figure eight goes after a dented one inside it" {
  eight = polygon([(0, 0), (100, 100), (100, 0), (0, 100)])
  expect_inner_first(polygon([(0, 0), (100, 100), (80, 50), (100, 0), (0, 100)]), eight)
}

// Whether a point is on a shape's outline, or the outline winds around it.
fn holds(shape: [[Int; 4]], x: Int, y: Int) -> Bool {
  var winding = 0
  for [x1, y1, x2, y2] in shape {
    side = (x2 - x1) * (y - y1) - (y2 - y1) * (x - x1)
    if side == 0 and min(x1, x2) <= x <= max(x1, x2) and min(y1, y2) <= y <= max(y1, y2) {
      return true
    }

    if y1 <= y < y2 and side > 0 { winding += 1 }
    if y2 <= y < y1 and side < 0 { winding -= 1 }
  }

  winding != 0
}

// Judges two shapes on a 4 by 4 lattice by their corners, and by sample points that miss every
// edge.
fn lies_inside(inner: [[Int; 4]], outer: [[Int; 4]]) -> Bool {
  if not inner.all(side => holds(outer, side[0], side[1])) { return false }
  var is_smaller = false
  for x in 7..3000 by 50 {
    for y in 18..3000 by 50 {
      if holds(inner, x, y) and not holds(outer, x, y) { return false }
      if holds(outer, x, y) and not holds(inner, x, y) { is_smaller = true }
    }
  }

  is_smaller
}

fn lattice_corners(edit rng: random.Rng) -> List<(Int, Int)> {
  List.filled_by(rng.between(3, 5), _ => (1000 * rng.below(4), 1000 * rng.below(4)))
}

fn expect_none_after_its_frame(shapes: [List<[Int; 4]>]) {
  ordered = cutting_order(shapes).map(index => shapes[index])
  for later in 0..ordered.size {
    for earlier in 0..later { expect not lies_inside(ordered[later], ordered[earlier]) }
  }
}

test "no shape is cut after one that it lies inside" (seed: u64) {
  var rng = random.new(seed)
  expect_none_after_its_frame(List.filled_by(10, _ => polygon(lattice_corners(edit rng))))
}

// Two long strokes, out and back, give them all one octagon, and put the scan lines far apart.
test "an inner shape goes first, though it only differs from the outer between two scan lines" (
  seed: u64,
) {
  var rng = random.new(seed)
  far = 10_000_000
  whiskers = [(0, 0), (far, far), (-far, -far), (0, 0), (far, -far), (-far, far), (0, 0)]
  expect_none_after_its_frame(
    List.filled_by(6, _ => polygon(whiskers[..] + lattice_corners(edit rng)))
  )
}

test "a dent between two scan lines counts in either lobe of a figure eight" {
  side = 1_000_000
  dent = [(side, side / 2 + 10), (side - 1, side / 2), (side, side / 2 - 10)]
  left = each(0, 100_000, -100_000)
  (before, after) = ([(0, left), (side, side)], [(side, 0), (0, side - left)])
  expect_inner_first(polygon(before[..] + dent + after), polygon(before[..] + after))
}
