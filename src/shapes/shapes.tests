import ../testing/drawing { boxes, overshot_square, polygon, square }
import ../testing/traced { lines_of, network_of, sheet_with }

// Each shape's form, its lines, and how many paths cut it.
fn shapes_of(rows: [[Int; 4]], tolerance: Int = 0) -> List<(Form, List<Int>, Int)> {
  sheet = sheet_with(rows, tolerance)
  network = network_of(sheet) else panic("it has a junction")
  find(network, sheet).map(each => {
    (each.form, lines_of(each.strands, network, sheet), Int(each.paths.size))
  })
}

test "a panel comes before a frame that's divided among four paths" {
  found = shapes_of(overshot_square(0, 0, 100) + square(2, 2, 96))
  expect found.filter(each => each.0 != :gapped)
    == [(:ring, [13, 14, 15, 16], 1), (:ring, [2, 5, 8, 11], 4)]
}

test "a grid is one mesh" { expect shapes_of(boxes(2, 1, 50)) is [(:mesh, _, 2)] }

test "an open path's rings are apart from the rest of it" {
  rows = square(0, 0, 20) + [[20, 0, 300, 0], [300, 0, 300, 90]]
  expect shapes_of(rows) == [(:ring, [1, 2, 3, 4], 1), (:gapped, [5, 6], 1)]
}

test "of two rings that reach equally far, the smaller comes first" {
  // The frame's corners are cut off, and the star's tips are in the middle of its eight sides.
  frame = polygon([(4, 0), (8, 0), (12, 4), (12, 8), (8, 12), (4, 12), (0, 8), (0, 4)])
  star = polygon([(6, 0), (10, 2), (12, 6), (10, 10), (6, 12), (2, 10), (0, 6), (6, 6), (2, 2)])
  rows = if each(false, true) { frame + star } else { star + frame }
  expect shapes_of(rows + [[4, 0, 4, -9]]).map(each => each.1.size) == [9, 8]
}

test "a tiny scrap at the end of a stroke is no ring" {
  expect shapes_of([[0, 0, 100, 0], [100, 0, 102, 2]], 5) == [(:gapped, [1, 2], 1)]
}

test "a sliver between two strokes is no ring" {
  width = each(8, 12)
  rows = [
    [-99, 0, 0, 0],
    [0, 0, 200, 0],
    [200, 0, 299, 0],
    [0, 0, 100, width],
    [100, width, 200, 0],
  ]
  expect shapes_of(rows, 5).any(each => each.0 == :ring) == (width == 12)
}
