import ./drawing { SmallTolerance, drawn, squared, tangle }

test "a copy is dropped in either direction, up to the tolerance" {
  segments = drawn([[0, 0, 100, 0], [100, 0, 0, 0], [3, 4, 100, -5], [0, 0, 100, 6], [7, 7, 7, 7]])
  sifted = sift(segments, 5)
  expect sifted.kept.map(segment => segment.line) == [1, 4]
  expect sifted.discards == [
    Discard { line: 2, reason: :double_of(1) },
    Discard { line: 3, reason: :double_of(1) },
    Discard { line: 5, reason: :zero_length },
  ]
}

test "a stroke isn't dropped for being near one that was itself dropped" {
  segments = drawn(List.filled_by(5, n => [0, 4 * n, 100, 4 * n]))
  expect sift(segments, 5).kept.map(segment => segment.line) == [1, 3, 5]
}

test "scraps far shorter than the tolerance are kept, and their copies aren't" {
  scraps = List.filled_by(50, n => [4 * n, 0, 4 * n + 4, 0])
  copies = List.filled_by(50, n => [4 * n + 4, 1, 4 * n, 1])
  expect sift(drawn(scraps + copies), 1000).kept == drawn(scraps)
}

fn plain_is_double(a: Segment, b: Segment, tolerance: Int) -> Bool {
  shorter = min(squared(a.from, a.to), squared(b.from, b.to)).isqrt()
  forward = max(squared(a.from, b.from), squared(a.to, b.to))
  backward = max(squared(a.from, b.to), squared(a.to, b.from))
  min(forward, backward) <= min(tolerance, shorter / 2).pow(2)
}

test "hashing finds what comparing every pair does" (seed: u64, tolerance: SmallTolerance) {
  segments = tangle(seed)
  var kept = List<Segment>(), discards = List<Discard>()
  for segment in segments {
    if squared(segment.from, segment.to) == 0 {
      discards.push(Discard { line: segment.line, reason: :zero_length })
    } else if kept.find_where(other => plain_is_double(segment, other, tolerance)) is some(index) {
      discards.push(Discard { line: segment.line, reason: :double_of(kept[index].line) })
    } else {
      kept.push(segment)
    }
  }

  expect sift(segments, tolerance) == Sifted { kept, discards }
}
