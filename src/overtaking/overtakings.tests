import random
import ../audit/audit
import ../plan { Plan }
import ../testing/by_hand { cuts_of, plan_of }
import ../testing/drawing { cup, polygon, square }

// Cuts these closed paths in order. Each nest is given as the paths of its outer shape, the first
// of which is its outline, and has nothing listed inside it.
fn passes_audit(paths: [List<[Int; 4]>], outer_shapes: [List<Int>]) -> Bool {
  (cuts, sheet) = cuts_of(paths, 2)
  nests = outer_shapes.map(shape => Nest {
    outline: cuts[shape[0]].scraps(),
    rest: shape[1..].flat_map(n => cuts[n].scraps()),
    inside: [],
  })

  audit.check(Plan { ..plan_of(cuts, sheet), nests }, sheet) catch flaw {
    expect flaw == :outer_first
    return false
  }

  true
}

test "a path that waits is caught after one that it stands clear inside, though no nest says so" {
  var outer = square(0, 0, 1000)
  if each(false, true) {
    outer = outer.reversed().map(([x1, y1, x2, y2]) => [x2, y2, x1, y1])
  }

  inner = square(each(3, 500, 897), each(3, 897), 100)
  expect passes_audit([inner, outer], [[0]])
  expect not passes_audit([outer, inner], [[1]])
  expect not passes_audit([outer, square(2000, 0, 50), inner], [[0], [2]])
}

test "a late path may follow one that it's beside, touches, crosses or is in a pocket of" {
  (x, y) = each((-500, 0), (2, 100), (250, 500), (400, 500), (400, 198))
  expect passes_audit([cup(10), square(x, y, 100)], [[1]])
  expect not passes_audit([cup(10), square(400, 197, 100)], [[1]])
}

test "a late path may follow one that's around only a part of its shape" {
  (outer, inner) = (square(0, 0, 1000), square(400, 400, 100))
  expect passes_audit([outer, inner, square(500, 500, 900)], [[2, 1]])
  expect not passes_audit([outer, inner, square(500, 500, 200)], [[2, 1]])
}

test "a late path may follow one that four outer shapes cross, but not three" {
  count = each(3, 4)
  paths = [square(0, 0, 1000), square(400, 400, 100)][..]
    + List.filled_by(count, n => square(10 * n + 10, 10 * n + 10, 1100))
  expect passes_audit(paths, List.filled_by(count + 1, n => [n + 1])) == (count == 4)
}

test "one late path is caught among many that only wait" (seed: u64) {
  var rng = random.new(seed)
  frames = List.filled_by(rng.between(1, 30), n => square(300 * n, 300 * rng.below(9), 200))
  var holes = frames.map(frame => square(frame[0][0] + 50, frame[0][1] + 50, 50))
  others = frames.map(frame => square(frame[0][0] + 220, frame[0][1], 50))
  late = holes.remove(rng.below(holes.size))
  waiting = List.filled_by(3 * frames.size, n => List.filled(1, n))
  expect passes_audit(holes + [late] + frames + others, waiting)
  expect not passes_audit(holes + frames + others + [late], waiting)
}

test "an outer path of many scraps is judged by the ones that are near" (seed: u64) {
  var rng = random.new(seed)
  corners =
    List.filled_by(1500, n => (10 * n, if n % 2 == 0 { 0 } else { 1 })) + [(14_990, 900), (0, 900)]
  var outer = polygon(corners.map(((x, y)) => (y, x)))
  outer.rotate_left(rng.below(outer.size))
  (x, y) = (each(-50, 2, 4), rng.between(3, 14_900))
  expect passes_audit([outer, square(x, y, 40)], [[1]]) == (x < 4)
}
