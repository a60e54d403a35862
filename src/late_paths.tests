import random
import ./audit
import ./drawing { drawn, polygon, scraps_of, sheet_of, square }
import ./gaps
import ./plan { Plan }
import ./tiles { Tiles }

// Cuts these closed paths in order. Each nest is given as the paths of its outer shape, the first
// of which is its outline, and has nothing listed inside it.
fn passes_audit(paths: [List<[Int; 4]>], outer_shapes: [List<Int>]) -> Bool {
  sheet = sheet_of(drawn(paths.flatten()), Tiles.new(2))
  var rest = scraps_of(sheet), own = List<List<u32>>()
  for path in paths {
    own.push(copy rest[..path.size])
    rest.remove_range(0, path.size)
  }

  cuts = own.map(scraps => Cut { runs: [scraps.map(scrap => 2 * scrap)], is_closed: true })
  nests = outer_shapes.map(shape => Nest {
    outline: own[shape[0]],
    rest: shape[1..].flat_map(n => copy own[n]),
    inside: [],
  })

  audit.check(
    Plan { open_ends: gaps.open_ends(sheet, cuts), cuts, discards: [], nests },
    sheet,
  ) catch flaw {
    expect flaw == :outer_first
    return false
  }

  true
}

test "a path that waits is caught after one that it stands clear inside, though no nest says so" {
  var outer = square(0, 0, 1000)
  if each(false, true) {
    outer = outer.reversed().map(([x1, y1, x2, y2]) => [x2, y2, x1, y1])
  }

  inner = square(each(3, 500, 897), each(3, 897), 100)
  expect passes_audit([inner, outer], [[0]])
  expect not passes_audit([outer, inner], [[1]])
  expect not passes_audit([outer, square(2000, 0, 50), inner], [[0], [2]])
}

test "it may follow a path that it's beside, touches, crosses or is in a pocket of" {
  cup = polygon([
    (0, 0),
    (900, 0),
    (900, 900),
    (600, 900),
    (600, 300),
    (300, 300),
    (300, 900),
    (0, 900),
  ])
  (x, y) = each((-500, 0), (2, 100), (250, 500), (400, 500), (400, 198))
  expect passes_audit([cup, square(x, y, 100)], [[1]])
  expect not passes_audit([cup, square(400, 197, 100)], [[1]])
}

test "it may follow a path that's around only a part of its shape" {
  (outer, inner) = (square(0, 0, 1000), square(400, 400, 100))
  expect passes_audit([outer, inner, square(500, 500, 900)], [[2, 1]])
  expect not passes_audit([outer, inner, square(500, 500, 200)], [[2, 1]])
}

test "it may follow a path that four outer shapes cross, but not three" {
  count = each(3, 4)
  paths = [square(0, 0, 1000), square(400, 400, 100)][..]
    + List.filled_by(count, n => square(10 * n + 10, 10 * n + 10, 1100))
  expect passes_audit(paths, List.filled_by(count + 1, n => [n + 1])) == (count == 4)
}

test "one late path is caught among many that only wait" (seed: u64) {
  var rng = random.new(seed)
  frames = List.filled_by(rng.between(1, 30), n => square(300 * n, 300 * rng.below(9), 200))
  var holes = frames.map(frame => square(frame[0][0] + 50, frame[0][1] + 50, 50))
  others = frames.map(frame => square(frame[0][0] + 220, frame[0][1], 50))
  late = holes.remove(rng.below(holes.size))
  waiting = List.filled_by(3 * frames.size, n => List.filled(1, n))
  expect passes_audit(holes + [late] + frames + others, waiting)
  expect not passes_audit(holes + frames + others + [late], waiting)
}

// The planner misjudges the outline of a mesh whose strands cross.
test "a closed path of a tangled mesh still waits for one that stands clear inside it" {
  outer = polygon([(-20, -50), (-10, -50), (0, -50), (20, -50), (20, 20), (-20, 20), (-20, 0)])
  crossing = polygon([(-40, 20), (-20, 0), (0, -20), (-20, -60), (-10, -50), (30, -10), (0, -50)])
  hole = square(-2, -2, 4) + [[2, -2, 180, -2]]
  sheet = sheet_of(drawn(outer + crossing + square(-5, -5, 10) + hole), Tiles.new(0))
  sizes = plan.make(sheet).cuts.map(cut => (cut.is_closed, cut.size()))
  expect sizes == [(true, 7), (false, 5), (true, 4), (true, 7)]
}

// The first line of each path, in the order of the plan.
fn order_of(rows: [[Int; 4]]) -> List<Int> {
  sheet = sheet_of(drawn(rows), Tiles.new(0))
  plan.make(sheet).cuts.map(cut => cut.entries().map(entry => sheet.line(entry / 2)).min() else 0)
}

test "a path around only a part of a mesh keeps its turn" {
  rest = polygon([(5, -5), (90, -90), (-90, -90), (-90, 90), (90, 90), (5, 5), (80, 0)])
  expect order_of(square(-5, -5, 10) + square(-20, -20, 40) + rest)[0] == 5
}

test "so does the fifth of five shapes that cross" {
  hole = square(-2, -2, 4) + [[2, -2, 900, -2]] + square(-5, -5, 10)
  around = List.filled_by(5, n => square(-60 + 10 * n, -60 + 10 * n, 80)).flatten()
  expect order_of(hole + around) == [26, 1, 6, 10, 14, 18, 22]
}

test "an outer path of many scraps is judged by the ones that are near" (seed: u64) {
  var rng = random.new(seed)
  corners =
    List.filled_by(1500, n => (10 * n, if n % 2 == 0 { 0 } else { 1 })) + [(14_990, 900), (0, 900)]
  var outer = polygon(corners.map(((x, y)) => (y, x)))
  outer.rotate_left(rng.below(outer.size))
  (x, y) = (each(-50, 2, 4), rng.between(3, 14_900))
  expect passes_audit([outer, square(x, y, 40)], [[1]]) == (x < 4)
}
