import random
import ../testing/drawing { boxes, overshot_square, polygon, square }
import ../testing/traced { lines_of, network_of, sheet_with }
import ./blocks

// The lines of the rim of the one block, those of them that are clear, and whether it's a mesh.
fn rim_of(rows: [[Int; 4]], tolerance: Int = 0) -> (List<Int>, List<Int>, Bool) {
  sheet = sheet_with(rows, tolerance)
  network = network_of(sheet) else panic("it has a junction")
  [block] = blocks.find(network) else panic("it has one block")
  rim = Rim.of(block, network, sheet)
  for n, arm in rim.arms {
    expect network.node(opposite(arm)) == network.node(rim.arms[(n + 1) % rim.arms.size])
  }

  strands = rim.arms.map(arm => segment_of(arm))
  (lines_of(strands, network, sheet), lines_of(rim.clear, network, sheet), rim.is_mesh)
}

test "a single ring is its own rim" {
  expect rim_of(overshot_square(0, 0, 100)) == ([2, 5, 8, 11], [2, 5, 8, 11], false)
}

test "a grid's rim is its outer sides, however it's drawn" (seed: u64) {
  var rng = random.new(seed), rows = boxes(3, 2, 100)
  for edit row in rows {
    if rng.chance(0.5) { row.rotate_left(2) }
  }

  rng.shuffle(edit rows)
  outer = List.filled_by(rows.size, n => n + 1).filter(line => {
    [x1, y1, x2, y2] = rows[line - 1]
    if x1 == x2 { x1 % 300 == 0 } else { y1 == y2 and y1 % 200 == 0 }
  })

  expect rim_of(rows, rng.below(10)) == (outer, outer, true)
}

test "a mesh has a room for each area, unless its strands cross" {
  is_crossed = each(false, true)
  diagonals = [[0, 0, 100, 100], [0, 100, 100, 0]]
  sheet = sheet_with(square(0, 0, 100) + diagonals[..1 + Int(is_crossed)])
  network = network_of(sheet) else panic("it has a junction")
  rim = Rim.of(blocks.find(network)[0], network, sheet)
  rooms = rim.rooms.map(room => lines_of(room, network, sheet)).sorted()
  if is_crossed { expect rooms.is_empty() } else { expect rooms == [[1, 2, 5], [3, 4, 5]] }
}

test "strokes that cross inside the rim don't disturb it" {
  rows = square(0, 0, 100) + [[0, 0, 100, 100], [0, 100, 100, 0]]
  expect rim_of(rows) == ([1, 2, 3, 4], [1, 2, 3, 4], true)
}

test "a stroke that starts just outside the rim is followed until it parts from it" {
  stroke = [[0, 0, 300, -each(0..4)], [300, 2, 500, 500], [500, 500, 1000, 1000]]
  expect rim_of(square(0, 0, 1000) + stroke, 10).0 == [1, 2, 3, 4]
}

test "a ring that's doubled for a stretch is still just a ring" {
  outline = polygon([(0, 0), (100, 0), (200, 0), (900, 900), (-700, 900)])
  beside = [[0, 0, 40, 12], [40, 12, 150, 12], [150, 12, 200, 0]]
  expect rim_of(outline + beside, 10) == ([1, 2, 3, 4, 5], [3, 4, 5], false)
}

test "where a shape runs along the rim, neither is clearly outside" {
  outline = polygon([(0, 0), (100, 0), (200, 0), (900, 900), (-700, 900)])
  inner = polygon([(0, 0), (40, each(-2..3)), (150, each(-2..3)), (200, 0), (100, 500)])
  (rim, clear, _) = rim_of(outline + inner, 10)
  expect rim == [1, 2, 3, 4, 5] or rim == [3, 4, 5, 6, 7, 8]
  expect clear == [3, 4, 5]
}
