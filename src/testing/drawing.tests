// Helpers that draw artwork for the tests. Their numbers are in nanometers.
import random
import ../geometry/geometry { Point, Segment }
import ../sheet/pages { Page }
import ../sheet/records { Rows }
import ../sheet/sheet { Scrap, Sheet }
import ../sheet/tiles { Tiles }

// Numbers the segments from line 1.
pub fn drawn(rows: [[Int; 4]]) -> List<Segment> {
  List.filled_by(rows.size, index => {
    [x1, y1, x2, y2] = rows[index]
    Segment { from: Point { x: x1, y: y1 }, to: Point { x: x2, y: y2 }, line: index + 1 }
  })
}

// The sides of a closed shape.
pub fn polygon(corners: [(Int, Int)]) -> List<[Int; 4]> {
  List.filled_by(corners.size, index => {
    (from, to) = (corners[index], corners[(index + 1) % corners.size])
    [from.0, from.1, to.0, to.1]
  })
}

pub fn square(x: Int, y: Int, side: Int) -> List<[Int; 4]> {
  polygon([(x, y), (x + side, y), (x + side, y + side), (x, y + side)])
}

// A square from the origin, 90 units across. Its hollow is the middle third, from 30 units up.
pub fn cup(unit: Int = 1) -> List<[Int; 4]> {
  corners = [(0, 0), (90, 0), (90, 90), (60, 90), (60, 30), (30, 30), (30, 90), (0, 90)]
  polygon(corners.map(((x, y)) => (unit * x, unit * y)))
}

// A square whose sides each run on for 10 past both corners. Each side is three segments, and the
// middle one is part of the square.
pub fn overshot_square(x: Int, y: Int, side: Int) -> List<[Int; 4]> {
  square(x, y, side).flat_map(([x1, y1, x2, y2]) => {
    (dx, dy) = (10 * (x2 - x1).sign(), 10 * (y2 - y1).sign())
    [[x1 - dx, y1 - dy, x1, y1], [x1, y1, x2, y2], [x2, y2, x2 + dx, y2 + dy]]
  })
}

// A grid of boxes, in which each side of a box is a segment.
pub fn boxes(columns: Int, rows: Int, side: Int) -> List<[Int; 4]> {
  var sides = List<[Int; 4]>()
  for x in 0..=columns * side by side {
    for y in 0..=rows * side by side {
      if x < columns * side { sides.push([x, y, x + side, y]) }
      if y < rows * side { sides.push([x, y, x, y + side]) }
    }
  }

  sides
}

// Up to 40 segments between a few jittered points, so that there are many junctions, near misses,
// doubles and ties, and lengths on both sides of a small tolerance.
pub fn tangle(seed: u64) -> List<Segment> {
  var rng = random.new(seed)
  side = rng.between(2, 5)
  spacing = rng.between(1, 40)
  jitter = rng.below(8)
  drawn(List.filled_by(rng.below(41), _ => {
    var row = [0; 4]
    for edit number in row {
      number = (rng.below(side) - 1) * spacing + rng.between(0, jitter)
    }

    row
  }))
}

pub type SmallTolerance = Int where 0 <= it <= 24

// The models' own measure, which shares nothing with the program's.
pub fn squared(a: Point, b: Point) -> Int { (a.x - b.x).pow(2) + (a.y - b.y).pow(2) }

// Puts the segments on a sheet, `page_size` to a page.
pub fn sheet_of(segments: [Segment], tiles: Tiles, page_size: Size = 16) -> Sheet {
  pages = segments.chunks(page_size).map(chunk => {
    var rows = Rows {}
    for each in chunk {
      rows.push([each.from.x, each.from.y, each.to.x, each.to.y], each.line)
    }

    Page.new(rows, tiles)
  })

  Sheet.new(pages, tiles)
}

// The scraps in the order of their lines.
pub fn scraps_of(sheet: Sheet) -> List<Scrap> {
  var scraps = List<Scrap>()
  for page in 0..sheet.page_count() {
    (first, size) = sheet.span_of(page)
    for index in 0..size { scraps.push(first + u32(index)) }
  }

  scraps.sorted_by(scrap => sheet.line(scrap))
}

pub fn segments_of(sheet: Sheet) -> List<Segment> {
  scraps_of(sheet).map(scrap => sheet.segment(scrap))
}

// Strokes that wander, close, double back beside themselves and cross, in pieces that are mostly
// longer than the tolerance. They're jittered, some are copied or missing, and all are shuffled.
pub fn scatter(seed: u64, tolerance: Int) -> List<Segment> {
  var rng = random.new(seed), rows = List<[Int; 4]>()
  unit = tolerance + 1
  for _ in 0..rng.between(1, 3) {
    jitter = if rng.chance(0.3) { 0 } else { rng.below(unit / 3 + 2) }
    (copy_chance, missing_chance) = (rng.float() * rng.float(), rng.float() / 20.0)
    for row in stroke(unit, edit rng) {
      if rng.chance(missing_chance) { continue }
      rows.push(jittered(row, if rng.chance(0.2) { 0 } else { jitter }, edit rng))
      while rng.chance(copy_chance / 2.0) {
        rows.push(jittered(rows[rows.size - 1], rng.below(unit / 3 + 2), edit rng))
      }
    }
  }

  rng.shuffle(edit rows)
  drawn(rows)
}

// A scatter that's partly drawn again a little to one side. A few pieces are repeated so often that
// their ends make a crowd, or nearly do.
pub fn overdrawn(seed: u64, tolerance: Int) -> List<Segment> {
  var rng = random.new(seed), rows = List<[Int; 4]>()
  (dx, dy, share) = (rng.below(tolerance / 2 + 1), rng.below(tolerance / 2 + 1), rng.float())
  for segment in scatter(rng.next(), tolerance) {
    Segment { from, to, .. } = segment
    rows.grow_by(if rng.chance(0.01) { rng.between(50, 220) } else { 1 }, [
      from.x,
      from.y,
      to.x,
      to.y,
    ])
    if rng.chance(share) { rows.push([from.x + dx, from.y + dy, to.x + dx, to.y + dy]) }
  }

  rng.shuffle(edit rows)
  drawn(rows)
}

fn stroke(unit: Int, edit rng: random.Rng) -> List<[Int; 4]> {
  var corners: List<(Int, Int)> = [(rng.below(20 * unit), rng.below(20 * unit))]
  for _ in 0..rng.between(1, 16) {
    (x, y) = corners[corners.size - 1]
    step = if rng.chance(0.1) { rng.below(2 * unit) } else { rng.between(2 * unit, 6 * unit) }
    corners.push((x + step, y + rng.between(-step, step) / 2))
  }

  // The way back starts beside the way out, and is split at the same places or between them.
  widening = rng.between(1, if rng.chance(0.7) { unit } else { 10 * unit })
  aligned = rng.below(corners.size + 1)
  for index in reverse 0..rng.below(2) * (corners.size - 1) {
    ((x, y), (next_x, next_y)) = (corners[index], corners[index + 1])
    width = (corners.size - index) * widening / 8
    corners.push(
      if index >= aligned { (x, y + width) } else { ((x + next_x) / 2, (y + next_y) / 2 + width) }
    )
  }

  sides = polygon(corners)
  if rng.chance(0.5) { sides } else { copy sides[..sides.size - 1] }
}

fn jittered(take row: [Int; 4], jitter: Int, edit rng: random.Rng) -> [Int; 4] {
  for edit number in row { number += rng.between(-jitter, jitter) }
  if rng.chance(0.5) { row.rotate_left(2) }
  row
}
