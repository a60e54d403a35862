import random
import ./geometry/ends { opposite, point_of }
import ./geometry/geometry { Segment }
import ./testing/drawing { SmallTolerance, drawn, square, squared, tangle }
import ./testing/flat

test "the rules hold for any tangle" (seed: u64, tolerance: SmallTolerance) {
  input = tangle(seed)
  job = flat.make(input, tolerance)
  limit = tolerance * tolerance

  var lines = job.discards.map(discard => discard.line), unjoined = List<u32>()
  for cut in job.cuts {
    for index, entry in cut.entries {
      lines.push(job.segments[entry / 2].line)
      if index == 0 and not cut.is_closed { unjoined.push(entry) }
      if index == cut.entries.size - 1 and not cut.is_closed {
        unjoined.push(opposite(entry))
      } else {
        next = cut.entries[(index + 1) % cut.entries.size]
        expect squared(point_of(job.segments, opposite(entry)), point_of(job.segments, next))
          <= limit
      }
    }
  }

  expect lines.sorted() == input.map(segment => segment.line)
  expect job.open_ends.map(open => open.end) == unjoined
  for a in unjoined {
    for b in unjoined {
      expect a / 2 == b / 2 or squared(point_of(job.segments, a), point_of(job.segments, b)) > limit
    }
  }
}

// Splits each side into scraps, jitters them, reverses some, doubles some, and shuffles them all.
fn shattered(sides: [[Int; 4]], pieces: Int, seed: u64) -> List<Segment> {
  var rng = random.new(seed), scraps = List<[Int; 4]>()
  for [x1, y1, x2, y2] in sides {
    (dx, dy) = ((x2 - x1) / pieces, (y2 - y1) / pieces)
    for n in 0..pieces {
      for _ in 0..rng.between(1, 2) {
        var scrap = [x1 + n * dx, y1 + n * dy, x1 + (n + 1) * dx, y1 + (n + 1) * dy]
        for edit number in scrap { number += rng.between(-3, 3) }
        if rng.chance(0.5) { scrap.rotate_left(2) }
        scraps.push(scrap)
      }
    }
  }

  rng.shuffle(edit scraps)
  drawn(scraps)
}

// The scraps are 40 and 120 long, so these run from well under both to far over them.
type WideTolerance = Int where 9 <= it <= 300

test "a shattered letter O comes out whole, inside first" (seed: u64, tolerance: WideTolerance) {
  job = flat.make(shattered(square(0, 0, 1200) + square(400, 400, 400), 10, seed), tolerance)
  expect job.cuts.map(cut => (cut.is_closed, cut.entries.size)) == [(true, 40), (true, 40)]
  expect point_of(job.segments, job.cuts[0].start()).x > 390
  expect job.discards.all(discard => discard.reason is :double_of(_))
}

test "of two segments with the same ends, only one is cut" (seed: u64, tolerance: SmallTolerance) {
  var rng = random.new(seed)
  rows: List<[Int; 4]> = tangle(seed).map(each => [each.from.x, each.from.y, each.to.x, each.to.y])
  var all = rows + rows.map(([x1, y1, x2, y2]) => [x2, y2, x1, y1]) + rows
  rng.shuffle(edit all)
  var seen = Set<((Int, Int), (Int, Int))>()
  for segment in flat.make(drawn(all), tolerance).segments {
    from = (segment.from.x, segment.from.y)
    to = (segment.to.x, segment.to.y)
    expect seen.add((min(from, to), max(from, to)))
  }
}

test "the plan is the plain version's for any tangle" (seed: u64, tolerance: SmallTolerance) {
  input = tangle(seed)
  expect flat.make(input, tolerance) == flat.plain(input, tolerance)
}
