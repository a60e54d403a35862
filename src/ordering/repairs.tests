import ../testing/drawing { polygon, square }
import ../testing/flat { first_lines, paths_of }

// The planner misjudges the outline of a mesh whose strands cross.
test "a closed path of a tangled mesh still waits for one that stands clear inside it" {
  outer = polygon([(-20, -50), (-10, -50), (0, -50), (20, -50), (20, 20), (-20, 20), (-20, 0)])
  crossing = polygon([(-40, 20), (-20, 0), (0, -20), (-20, -60), (-10, -50), (30, -10), (0, -50)])
  hole = square(-2, -2, 4) + [[2, -2, 180, -2]]
  sizes = paths_of(outer + crossing + square(-5, -5, 10) + hole, 0)
    .map(((is_closed, lines)) => (is_closed, lines.size))
  expect sizes == [(true, 7), (false, 5), (true, 4), (true, 7)]
}

test "a path around only a part of a mesh keeps its turn" {
  rest = polygon([(5, -5), (90, -90), (-90, -90), (-90, 90), (90, 90), (5, 5), (80, 0)])
  expect first_lines(square(-5, -5, 10) + square(-20, -20, 40) + rest)[0] == 5
}

test "the fifth of five shapes that cross around a hole keeps its turn" {
  hole = square(-2, -2, 4) + [[2, -2, 900, -2]] + square(-5, -5, 10)
  around = List.filled_by(5, n => square(-60 + 10 * n, -60 + 10 * n, 80)).flatten()
  expect first_lines(hole + around) == [26, 1, 6, 10, 14, 18, 22]
}
