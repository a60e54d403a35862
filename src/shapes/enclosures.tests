import ../testing/drawing { boxes, overshot_square, polygon, square }
import ../testing/traced { lines_of, network_of, sheet_with }
import ./shapes

// Each inner shape with one around it, by their first lines.
fn pairs_in(rows: [[Int; 4]], tolerance: Int = 0) -> List<(Int, Int)> {
  sheet = sheet_with(rows, tolerance)
  network = network_of(sheet) else panic("it has a junction")
  found = shapes.find(network, sheet)
  names = found.map(shape => lines_of(shape.strands, network, sheet)[0])
  var pairs = List<(Int, Int)>()
  for outer, inside in find(found, network, sheet) {
    for inner in inside { pairs.push((names[inner], names[outer])) }
  }

  pairs.sorted()
}

test "a divided frame has what's in it, and a letter's counter needs no listing in the letter" {
  rows = overshot_square(0, 0, 100) + square(2, 2, 96) + square(40, 40, 9) + square(120, 0, 50)
  expect pairs_in(rows) == [(13, 2), (17, 2)]
}

test "a shape in a bay isn't inside, even if it runs along the outline" {
  outline = polygon([(0, 0), (900, 0), (900, 900), (600, 900), (600, 300), (300, 300), (0, 900)])
  left = each(400, 499, 500, 501)
  expect pairs_in(outline + square(left, 600, 100) + [[left, 600, left - 50, 550]], 5) == []
}

test "a shape that jitter pushes over the outline is still inside" {
  over = each(0, 5, 6)
  rows = square(0, 0, 900) + square(800 + over, 400, 100) + [[800 + over, 400, 700, 300]]
  expect pairs_in(rows, 5) == if over <= 5 { [(5, 1)][..] } else { [] }
}

test "a decal is inside a grid" {
  expect pairs_in(square(110, 10, 80) + square(310, 10, 80) + boxes(3, 2, 100)) == [(1, 9)]
}

test "a shape that may wait is inside an outline with a gap" {
  rows = square(0, 0, 100)[..3] + square(40, 40, 20) + [[60, 40, 300, 40]]
  expect pairs_in(rows) == [(4, 1)]
}

test "a hole is inside an outline with a gap that's on the same path" {
  outline = polygon([(0, 0), (100, 0), (100, 100), (0, 100), (0, 60), (20, 50), (0, 40)])
  expect pairs_in(outline[..6] + polygon([(20, 50), (60, 30), (60, 70)])) == [(7, 1)]
}

test "a shape is listed in both of two frames that cross" {
  rows = square(0, 0, 100) + square(30, 30, 100) + square(40, 40, 20) + [[60, 40, 300, 40]]
  expect pairs_in(rows) == [(9, 1), (9, 5)]
}

test "in a deep nest, each is listed in just the nearest few" {
  pairs = pairs_in(List.filled_by(9, n => overshot_square(-20 * n, -20 * n, 40 * n + 20)).flatten())
  expect pairs.filter(pair => pair.0 == 2) == [(2, 14), (2, 26), (2, 38), (2, 50)]
  for n in 0..8 { expect pairs.has((12 * n + 2, 12 * n + 14)) }
}
