import ./drawing { SmallTolerance, drawn, polygon, square, tangle }
import ./flat
import ./geometry { Segment }

// Each path's earliest line, in the order of the plan.
fn first_lines(rows: [[Int; 4]]) -> List<Int> {
  job = flat.make(drawn(rows), 0, :nearest)
  job.cuts.filter_map(cut => cut.entries.map(entry => job.segments[entry / 2].line).min())
}

test "a letter waits for its counter, even if it has a gap, and a neighbor may go first" {
  var outline = square(0, 0, 100)
  outline[3][3] += each(0, 1)
  expect first_lines(outline + square(60, 60, 20) + square(-50, 0, 20)) == [9, 5, 1]
}

test "a path doesn't wait for a shape in its pocket, or for an open path inside it" {
  cup = polygon([(0, 0), (90, 0), (90, 90), (60, 90), (60, 30), (30, 30), (30, 90), (0, 90)])
  expect first_lines(cup + square(40, 40, 10)) == [1, 9]
  expect first_lines(cup + square(10, 10, 10)[..each(1, 3)]) == [1, 9]
}

test "a frame waits for a shape within an outline that has a gap, but not for that outline" {
  gapped = square(10, 10, 80)[..3] + [[10, 90, 10, 60]]
  inner = polygon([(11, 50), (20, 50), (20, 60)])
  frame = polygon([(8, 50), (9, 0), (99, 0), (99, 99), (9, 99)])
  expect first_lines(gapped + inner + frame) == [5, 8, 1]
}

test "all of many shapes that cross wait for the one that's inside them all" {
  around = List.filled_by(8, n => square(10 * n, 10 * n, 100)).flatten()
  expect first_lines(square(80, 80, 10) + around) == [1, 33, 29, 25, 21, 17, 13, 9, 5]
}

fn expect_same_paths(input: [Segment], tolerance: Int) {
  (usual, job) = (flat.make(input, tolerance), flat.make(input, tolerance, :nearest))
  places = job.cuts.filter_map(cut => usual.cuts.find(cut))
  expect job.cuts.size == usual.cuts.size
    and places.sorted() == List.filled_by(usual.cuts.size, n => n)
  expect job.discards == usual.discards
  expect job.open_ends.map(open => (places[open.cut], open.end, open.nearest))
    == places.flat_map(place => {
      usual.open_ends.filter(open => open.cut == place).map(open => (place, open.end, open.nearest))
    })
}

test "any tangle keeps its paths, gaps and discards" (seed: u64, tolerance: SmallTolerance) {
  expect_same_paths(tangle(seed), tolerance)
}
