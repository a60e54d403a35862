import ../testing/drawing { drawn, polygon }
import ../testing/flat

fn traced(rows: [[Int; 4]]) -> List<flat.Cut> { flat.make(drawn(rows), 0).cuts }

test "an open cut runs from its left end, whichever way its segments point" {
  expect traced([[10, 0, 20, 5], [30, 0, 20, 5], [10, 0, 0, 5]])
    == [flat.Cut { entries: [5, 0, 3], is_closed: false }]
}

test "a closed cut starts at its leftmost point" {
  expect traced([[10, 0, 10, 10], [0, 5, 10, 10], [0, 5, 10, 0]])
    == [flat.Cut { entries: [4, 0, 3], is_closed: true }]
}

test "a loop that curls inside itself finishes the curl first" {
  curl = [[0, 0, 10, -10], [10, -10, -10, -10], [-10, -10, 0, 0]]
  outline = [[0, 0, 30, 30], [30, 30, 0, -90], [0, -90, -30, 30], [-30, 30, 0, 0]]
  [cut] = traced(curl[..] + outline) else panic("expected one cut")
  expect cut.entries.map(entry => segment_of(entry)) == [6, 0, 1, 2, 3, 4, 5]
}

test "an outline that's joined to its hole by a slit finishes the hole first" {
  outline = polygon([(0, 0), (60, 0), (60, 20), (20, 20), (20, 60), (0, 60)])
  hole = polygon([(30, 15), (50, 15), (50, 5)])
  [cut] = traced(outline + hole + [[20, 20, 30, 15]]) else panic("expected one cut")
  expect cut.entries.map(entry => segment_of(entry)) == [6, 7, 8, 9, 3, 4, 5, 0, 1, 2]
}

test "a curl at a closed cut's leftmost point is finished first" {
  // The ends of both shapes are at (0, 2) and (0, -2), so each is joined to the other.
  outline = polygon([(0, 2), (40, 80), (900, 900), (900, -900), (40, -80), (0, -2)])
  curl = polygon([(0, -2), (85, -30), (600, -200), (600, 200), (85, 30), (0, 2)])
  is_curl_first = each(false, true)
  rows = if is_curl_first { curl[..5] + outline[..5] } else { outline[..5] + curl[..5] }
  var turned = rows.map(([x1, y1, x2, y2]) => [x2, y2, x1, y1])
  if each(false, true) { turned = rows }
  [cut] = flat.make(drawn(turned), 50).cuts else panic("expected one cut")
  expect cut.entries[..5].all(entry => (segment_of(entry) < 5) == is_curl_first)
}
