import graph
import random
import ../geometry/ends { opposite, point_of }
import ../geometry/geometry { Point, Segment }
import ../testing/drawing {
  SmallTolerance, boxes, cup, drawn, overshot_square, polygon, square, squared, tangle,
}
import ../testing/flat { first_lines }

test "a letter waits for its counter, even if it has a gap, and a neighbor may go first" {
  var outline = square(0, 0, 100)
  outline[3][3] += each(0, 1)
  expect first_lines(outline + square(60, 60, 20) + square(-50, 0, 20), :nearest) == [9, 5, 1]
}

test "a path doesn't wait for a shape in its pocket, but does for an open path inside it" {
  expect first_lines(cup() + square(40, 40, 10)[..each(1, 3, 4)], :nearest) == [1, 9]
  expect first_lines(cup() + square(10, 10, 10)[..each(1, 3)], :nearest) == [9, 1]
}

test "a frame waits for an outline that has a gap, and for a shape within that" {
  gapped = square(10, 10, 80)[..3] + [[10, 90, 10, 60]]
  inner = polygon([(11, 50), (20, 50), (20, 60)])
  frame = polygon([(8, 50), (9, 0), (99, 0), (99, 99), (9, 99)])
  expect first_lines(gapped + inner + frame, :nearest) == [5, 1, 8]
}

test "all of many shapes that cross wait for the one that's inside them all" {
  around = List.filled_by(8, n => square(10 * n, 10 * n, 100)).flatten()
  expect first_lines(square(80, 80, 10) + around, :nearest) == [1, 33, 29, 25, 21, 17, 13, 9, 5]
}

fn expect_same_paths(input: [Segment], tolerance: Int) {
  (usual, job) = (flat.make(input, tolerance), flat.make(input, tolerance, :nearest))
  places = job.cuts.filter_map(cut => usual.cuts.find(cut))
  expect job.cuts.size == usual.cuts.size
    and places.sorted() == List.filled_by(usual.cuts.size, n => n)
  expect job.discards == usual.discards
  expect job.open_ends.map(open => (places[open.cut], open.end, open.nearest))
    == places.flat_map(place => {
      usual.open_ends.filter(open => open.cut == place).map(open => (place, open.end, open.nearest))
    })
}

test "any tangle keeps its paths, gaps and discards" (seed: u64, tolerance: SmallTolerance) {
  expect_same_paths(tangle(seed), tolerance)
}

test "a frame's sides only wait if the nearest order would finish it before its panel" {
  frame = overshot_square(0, 0, 100)
  expect first_lines(frame + square(80, 5, 10), :nearest) == [10, 7, 13, 4, 1]

  // One side of this panel is part of a stroke that starts far away.
  stroke = [[-900, 45, 45, 45], [55, 45, 60, 45]]
  expect first_lines(frame + square(45, 45, 10) + stroke, :nearest) == [14, 13, 4, 7, 10, 1]
}

test "a frame's last side waits for an open path inside it, even one that nearly fills it" {
  inner = each(
    [[80, 50, 85, 50]].list(),
    polygon([(98, 90), (2, 90), (2, 2), (98, 2), (98, 89)])[..4].list(),
  )
  expect first_lines(overshot_square(0, 0, 100) + inner, :nearest)[4] < 13
}

test "a mesh waits for a slit, but only to close a ring, and not for a stroke in its hollow" {
  arms = [(90, 0), (90, 90), (60, 90), (60, 30), (45, 30), (30, 30), (30, 90), (0, 90)]
  mesh = polygon([(0, 0), (45, 0)][..] + arms) + [[45, 0, 45, 30]]
  expect first_lines(mesh + [[70, 80, 80, 80]], :nearest) == [11, 12, 1]
  expect first_lines(mesh + [[40, 88, 50, 88]], :nearest) == [11, 1, 12]
}

test "a frame doesn't wait for an outline with a gap that has to wait for the frame's own path" {
  frame = polygon([(0, 50), (0, 0), (100, 0), (100, 100), (0, 100), (-20, 50)])
  hole = [[0, 50, 40, 50]][..] + polygon([(40, 50), (60, 45), (60, 55)])
  gapped = polygon([(20, 40), (20, 20), (80, 20), (80, 80), (20, 80), (20, 60)])[..5]
  expect first_lines(frame + hole + gapped + [[90, 90, 95, 90]], :nearest) == [16, 1, 11]
}

test "a grid's lines wait for its decals" {
  expect first_lines(square(250, 250, 10) + boxes(3, 3, 100), :nearest)[0] == 1
}

// Always goes to the nearest start. It tries every path, and knows nothing of shapes.
fn plain_order(usual: flat.Plan) -> List<flat.Cut> {
  var left = copy usual.cuts, ordered = List<flat.Cut>(), knife = Point { x: 0, y: 0 }
  while left.find_min_by(cut => squared(knife, point_of(usual.segments, cut.start()))) is some(n) {
    cut = left.remove(n)
    last = if cut.is_closed { cut.start() } else { opposite(cut.entries[cut.entries.size - 1]) }
    knife = point_of(usual.segments, last)
    ordered.push(cut)
  }

  ordered
}

// These drawings run along the sides of square cells, and keep off the outermost cells.
const cells_across = 12
const cell = 10

// The lowest corner of the cells.
fn random_corner(edit rng: random.Rng) -> Point {
  Point { x: rng.between(-200, 100), y: rng.between(-200, 100) }
}

// Splits level and upright lines, which are given in cells, into the cells' sides.
fn on_cells(lines: [[Int; 4]], corner: Point) -> List<Segment> {
  var sides = Set<[Int; 4]>()
  for [x1, y1, x2, y2] in lines {
    for x in min(x1, x2)..max(x1, x2) { sides.add([x, y1, x + 1, y1]) }
    for y in min(y1, y2)..max(y1, y2) { sides.add([x1, y, x1, y + 1]) }
  }

  drawn(sides.map(([x1, y1, x2, y2]) => {
    [corner.x + cell * x1, corner.y + cell * y1, corner.x + cell * x2, corner.y + cell * y2]
  }))
}

// The two cells beside a side that was drawn rightward or upward.
fn cells_beside(side: Segment, corner: Point) -> (Size, Size) {
  own = (side.from.y - corner.y) / cell * cells_across + (side.from.x - corner.x) / cell
  (own, own - if side.from.y == side.to.y { cells_across } else { 1 })
}

// The pieces of vinyl that are left at the end. Cell 0 is part of the sheet.
fn pieces_between(segments: [Segment], corner: Point) -> graph.UnionFind {
  var pieces = graph.UnionFind.new()
  cut_sides = Set.of(segments.map(side => cells_beside(side, corner)))
  for own in 1..cells_across * cells_across {
    for other in [own - 1, own - cells_across] {
      if other >= 0 and not cut_sides.has((own, other)) { _ = pieces.union(own, other) }
    }
  }

  pieces
}

// The harm, whatever the paths and shapes are: a cut that parts two pieces of vinyl, when both have
// come loose from the sheet already. It works backward, and joins up the cells.
fn cuts_loose_vinyl(cuts: [flat.Cut], segments: [Segment], corner: Point) -> Bool {
  var pieces = pieces_between(segments, corner)
  finished = pieces.labels(cells_across * cells_across)
  for entry in reverse cuts.flat_map(cut => cut.entries) {
    (a, b) = cells_beside(segments[entry / 2], corner)
    _ = pieces.union(a, b)
    if finished[a] != finished[b] and pieces.find(a) != pieces.find(0) { return true }
  }

  false
}

fn random_square(edit rng: random.Rng) -> List<[Int; 4]> {
  side = rng.between(1, cells_across - 2)
  square(rng.between(1, cells_across - 1 - side), rng.between(1, cells_across - 1 - side), side)
}

test "the nearest order cuts no vinyl that's loose, unless the usual one does" (seed: u64) {
  var rng = random.new(seed), lines = List<[Int; 4]>()
  for _ in 0..rng.between(1, 6) { lines.extend(random_square(edit rng)) }
  for _ in 0..rng.below(4) { lines.push(random_square(edit rng)[rng.below(4)]) }
  corner = random_corner(edit rng)
  input = on_cells(lines, corner)
  (usual, job) = (flat.make(input, 0), flat.make(input, 0, :nearest))
  expect cuts_loose_vinyl(usual.cuts, input, corner)
    or not cuts_loose_vinyl(job.cuts, input, corner)
}

// The other harm: the open paths that are wholly in loose vinyl before the knife starts on them.
fn slits_in_loose_vinyl(job: flat.Plan, corner: Point) -> List<flat.Cut> {
  var pieces = pieces_between(job.segments, corner), found = List<flat.Cut>()
  for cut in reverse job.cuts {
    sides = cut.entries.map(entry => cells_beside(job.segments[entry / 2], corner))
    for (a, b) in sides { _ = pieces.union(a, b) }
    sheet = pieces.find(0)
    if not cut.is_closed and sides.all(((a, _)) => pieces.find(a) != sheet) { found.push(cut) }
  }

  found
}

// A square, or one whose sides run on past its corners.
fn random_frame(edit rng: random.Rng) -> List<[Int; 4]> {
  side = rng.between(2, cells_across - 4)
  (x, y) = (rng.between(2, cells_across - 2 - side), rng.between(2, cells_across - 2 - side))
  square(x, y, side).map(([x1, y1, x2, y2]) => {
    (dx, dy) = if rng.chance(0.7) { ((x2 - x1).sign(), (y2 - y1).sign()) } else { (0, 0) }
    [x1 - dx, y1 - dy, x2 + dx, y2 + dy]
  })
}

test "the nearest order moves no open path into loose vinyl" (seed: u64) {
  var rng = random.new(seed), lines = List<[Int; 4]>()
  for _ in 0..rng.between(1, 3) { lines.extend(random_frame(edit rng)) }
  for _ in 0..rng.between(1, 5) {
    corners = square(rng.between(3, 7), rng.between(3, 7), rng.between(1, 3))
    lines.extend(corners[rng.below(4)..].first_items(rng.between(1, 3)))
  }

  corner = random_corner(edit rng)
  input = on_cells(lines, corner)
  (usual, job) = (flat.make(input, 0), flat.make(input, 0, :nearest))
  spoiled = slits_in_loose_vinyl(usual, corner)
  expect slits_in_loose_vinyl(job, corner).all(cut => spoiled.has(cut))
}

test "a path that crosses itself at junctions waits for a shape in the pocket that it shuts" {
  outside = [(6, 6), (6, 10), (1, 10), (1, 1), (10, 1), (10, 9), (5, 9), (5, 7)]
  lines = polygon(outside[..] + [(8, 7), (8, 3), (3, 3), (3, 6)]) + square(4, 4, 1)
  job = flat.make(on_cells(lines, Point { x: each(0, -60), y: each(0, -90) }), 0, :nearest)
  expect job.cuts.map(cut => cut.entries.size) == [4, 60]
}

test "a path that's a mesh waits for a shape in a pocket that it doesn't wind around" {
  lines = polygon([
    (3, 9),
    (15, 9),
    (15, 3),
    (6, 3),
    (6, 6),
    (9, 6),
    (9, 15),
    (0, 15),
    (0, 0),
    (12, 0),
    (12, 12),
    (3, 12),
  ]) + square(10, 7, 1)
  job = flat.make(on_cells(lines, Point { x: 0, y: 0 }), 0, :nearest)
  expect job.cuts.map(cut => cut.entries.size) == [4, 102]
}

// Lines that all cross: a frame with squares in it or beside it, or else an empty grid.
fn random_grid(edit rng: random.Rng) -> List<[Int; 4]> {
  var lines = List<[Int; 4]>()
  is_frame = rng.chance(0.5)
  for at in 2..=10 {
    if is_frame and at is not 2 | 8 { continue }
    if is_frame or rng.chance(0.4) { lines.push([1, at, 11, at]) }
    if is_frame or rng.chance(0.4) { lines.push([at, 1, at, 11]) }
  }

  for x in [3, 6, 9] {
    for y in [3, 6, 9] {
      if is_frame and rng.chance(0.3) { lines.extend(square(x, y, 1)) }
    }
  }

  lines
}

test "frames and grids go to the nearest start, wherever that does no harm" (seed: u64) {
  var rng = random.new(seed)
  corner = random_corner(edit rng)
  input = on_cells(random_grid(edit rng), corner)
  (plain, job) = (plain_order(flat.make(input, 0)), flat.make(input, 0, :nearest))
  expect not cuts_loose_vinyl(job.cuts, input, corner)
  expect job.cuts == plain or cuts_loose_vinyl(plain, input, corner)
}

test "strokes and decals that hold nothing always go to the nearest start" (seed: u64) {
  var rng = random.new(seed), rows = List<[Int; 4]>()
  for n in 0..100 {
    (x, y) = (10 * (n % 10) - 50, 10 * (n / 10) - 50)
    if rng.chance(0.5) {
      rows.extend(square(x, y, rng.between(1, 9))[..rng.between(1, 4)])
    }
  }

  expect flat.make(drawn(rows), 0, :nearest).cuts == plain_order(flat.make(drawn(rows), 0))
}
