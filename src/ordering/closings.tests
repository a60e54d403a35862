import ../testing/drawing { polygon, square }
import ../testing/flat { paths_of }

// An outline with a notch, and a slit from there to a hole's corner at (400, 500).
const slit_outline: List<[Int; 4]> = polygon([
  (0, 0),
  (999, 0),
  (999, 999),
  (0, 999),
  (0, 600),
  (100, 500),
  (0, 500),
]) + [[100, 500, 400, 500]]

test "where the inner shape is a mesh, the outline is cut by itself instead" {
  hole = square(400, 500, 200) + [[600, 500, 400, 700]]
  paths = paths_of(slit_outline + hole + square(300, 300, 500), 0)
  expect paths.last_items(2) == [(true, [14, 15, 16, 17]), (true, [1, 2, 3, 4, 5, 6, 7])]
}

test "an end that's freed is joined to one that was open" {
  hole = square(400, 500, 200)
  stub = [[396, 495, 500, 450]]
  rows = slit_outline[..7] + [[100, 500, 397, 498]] + hole + square(300, 300, 500) + stub
  expect paths_of(rows, 4)
    == [(true, [9, 10, 11, 12]), (true, [13, 14, 15, 16]), (false, [1, 2, 3, 4, 5, 6, 7, 8, 17])]
}
