import ../joining/stitching
import ../paths/cuts
import ../sheet/tiles { Tiles }
import ../testing/drawing {
  SmallTolerance, overshot_square, polygon, scatter, sheet_of, square, tangle,
}
import ../testing/traced { lines_of, network_of, sheet_with }

// The lines of each strand, or none if there's no junction.
fn strands_of(rows: [[Int; 4]], tolerance: Int) -> List<List<Int>>? {
  sheet = sheet_with(rows, tolerance)
  found = try network_of(sheet)
  List.filled_by(found.strands.size, n => lines_of([n], found, sheet)).sorted()
}

test "shapes and strokes that only cross have no junction" {
  expect strands_of(square(0, 0, 100) + square(50, 50, 100) + [[-9, 9, 200, 9]], 5) is none
}

test "a stroke that stops within the tolerance of a corner makes a junction" {
  gap = each(0, 5, 6)
  found = strands_of(square(0, 0, 100) + [[100 + gap, 0, 100 + gap, -90]], 5)
  if gap == 6 { expect found is none } else { expect found == [[1, 2, 3, 4], [5]] }
}

test "paths are divided where they cross at their ends, and share a node there" {
  sheet = sheet_with(overshot_square(0, 0, 100))
  found = network_of(sheet) else panic("it has junctions")
  expect found.bounds == [0, 3, 6, 9, 12]
  for a in 0..24 {
    for b in 0..24 {
      points = [a, b].map(arm => found.route([u32(arm)], sheet)[0])
      expect (found.node(u32(a)) == found.node(u32(b))) == (points[0] == points[1])
    }
  }
}

test "a strand runs on past a closed path's start" {
  rows = square(0, 0, 100) + [[100, 0, 150, -50], [100, 100, 150, 150]]
  corners = [[100, 0, 80, 20], [100, 100, 80, 80]]
  expect strands_of(rows + corners, 0) == [[1, 3, 4], [2], [5], [6], [7], [8]]
}

test "a sharp point is no junction, even where the path starts" {
  way = each(1, -1)
  side = List.filled_by(6, n => (way * 100 * (n + 1), n + 1))
  lower = side.map(((x, y)) => (x, -y)).reversed()
  corners = [(0, 0)][..] + side + [(way * 2000, 900), (way * 2000, -900)] + lower
  expect strands_of(polygon(corners), 20) is none
}

test "a tiny scrap is no junction, and nor is a curve that's far finer than the tolerance" {
  expect strands_of(polygon([(0, 0), (90, 0), (92, 2), (90, 90)]), 5) is none
  zigzag = List.filled_by(40, n => (10 * n + 8 * (n % 2), n % 3))
  expect strands_of(polygon(zigzag + [(400, 900), (0, 900)]), each(5, 20)) is none
}

test "no junction is hidden inside a run" (seed: u64, tolerance: SmallTolerance) {
  input = if each(false, true) { tangle(seed) } else { scatter(seed, tolerance) }
  sheet = sheet_of(input, Tiles.new(tolerance))
  joined = stitching.join(sheet)
  shapes = cuts.trace(sheet, joined.runs, joined.partners)
  found = [joined.tangled_ends, none].map(tangled_ends => {
    Network.of(shapes, sheet, tangled_ends).map(all => all.strands.map(each => each.entries))
  })

  expect found[0] == found[1]
}
