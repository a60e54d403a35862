import random

test "every entry within reach is found, on whichever side of a border it is" (seed: u64) {
  var rng = random.new(seed), set = Lookalikes.new<Int>(), all = List<Measures>()
  border = rng.between(-2, 2) << (cell_bits - 1)
  for number in 0..200 {
    var measures = [0; 6]
    for edit measure in measures { measure = border + rng.between(-2, 1) * reach / 2 }
    found = set.near(measures)
    for earlier, other in all {
      if List.filled_by(6, n => (measures[n] - other[n]).abs()).all(gap => gap <= reach) {
        expect found.has(earlier)
      }
    }

    set.add(measures, number)
    all.push(measures)
  }

  expect set.near([1 << 20; 6]).is_empty()
}
