import random
import ../geometry/geometry { max_coordinate }
import ../testing/drawing { drawn, scraps_of, segments_of, sheet_of, tangle }

test "segments of any size and precision come back unchanged" (seed: u64) {
  var rng = random.new(seed)
  unit = 10.pow(rng.below(8))
  reach = min(1 << rng.below(42), max_coordinate / unit)
  var rows = List.filled(rng.below(60), [0; 4])
  for edit row in rows {
    for edit number in row {
      number = rng.between(-reach, reach) * if rng.chance(0.01) { 1 } else { unit }
    }
  }

  expect segments_of(sheet_of(drawn(rows), Tiles.new(50), rng.between(1, 60))) == drawn(rows)
}

test "opposite corners of the largest sheet come back unchanged" {
  far = max_coordinate
  segments = drawn([[-far, -far, far, far], [far, far, -far, -far], [each(0, 1), 0, 0, 0]])
  expect segments_of(sheet_of(segments, Tiles.new(each(0, far)))) == segments
}

test "one fine number, long after the rest, isn't rounded" {
  rows = List.filled_by(2100, n => [1_000_000 * n, 0, 0, 7_000_000 + Int(n == 2000)])
  expect segments_of(sheet_of(drawn(rows), Tiles.new(50), 2050)) == drawn(rows)
}

test "a segment can be read from either end" {
  sheet = sheet_of(drawn([[1, 2, 30, -40]]), Tiles.new(0))
  expect [sheet.segment_from(0)] == drawn([[1, 2, 30, -40]])[..]
  expect [sheet.segment_from(1)] == drawn([[30, -40, 1, 2]])[..]
}

test "a bin has the scraps that start in it, and knows those that reach into it" (seed: u64) {
  tiles = Tiles.of_cells(3, 1)
  sheet = sheet_of(tangle(seed), tiles)
  scraps = scraps_of(sheet)
  for scrap in scraps {
    Segment { from, to, .. } = sheet.segment(scrap)
    var found = List<Scrap>()
    sheet.each_in_bin(tiles.bin(from), (other, _) => found.push(other))
    expect found == scraps.filter(other => tiles.bin(sheet.segment(other).from) == tiles.bin(from))
    expect sheet.visitors_to(tiles.bin(to)).has(scrap) != tiles.are_together(from, to)
  }
}
