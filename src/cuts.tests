import ./drawing { drawn }
import ./flat

fn traced(rows: [[Int; 4]]) -> List<flat.Cut> { flat.make(drawn(rows), 0).cuts }

test "an open cut runs from its left end, whichever way its segments point" {
  expect traced([[10, 0, 20, 5], [30, 0, 20, 5], [10, 0, 0, 5]])
    == [flat.Cut { entries: [5, 0, 3], is_closed: false }]
}

test "a closed cut starts at its leftmost point" {
  expect traced([[10, 0, 10, 10], [0, 5, 10, 10], [0, 5, 10, 0]])
    == [flat.Cut { entries: [4, 0, 3], is_closed: true }]
}

test "a loop that curls inside itself finishes the curl first" {
  curl = [[0, 0, 10, -10], [10, -10, -10, -10], [-10, -10, 0, 0]]
  outline = [[0, 0, 30, 30], [30, 30, 0, -90], [0, -90, -30, 30], [-30, 30, 0, 0]]
  [cut] = traced(curl[..] + outline) else panic("expected one cut")
  expect cut.entries.map(entry => segment_of(entry)) == [6, 0, 1, 2, 3, 4, 5]
}
