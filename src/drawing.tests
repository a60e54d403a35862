// Helpers that draw artwork for the tests. Their numbers are in nanometers.
import random
import ./geometry { Point, Segment }
import ./pages { Page }
import ./sheet { Scrap, Sheet }
import ./tiles { Tiles }

// Numbers the segments from line 1.
pub fn drawn(rows: [[Int; 4]]) -> List<Segment> {
  List.filled_by(rows.size, index => {
    [x1, y1, x2, y2] = rows[index]
    Segment { from: Point { x: x1, y: y1 }, to: Point { x: x2, y: y2 }, line: index + 1 }
  })
}

// The sides of a closed shape.
pub fn polygon(corners: [(Int, Int)]) -> List<[Int; 4]> {
  List.filled_by(corners.size, index => {
    (from, to) = (corners[index], corners[(index + 1) % corners.size])
    [from.0, from.1, to.0, to.1]
  })
}

pub fn square(x: Int, y: Int, side: Int) -> List<[Int; 4]> {
  polygon([(x, y), (x + side, y), (x + side, y + side), (x, y + side)])
}

// Up to 40 segments between a few jittered points, so that there are many junctions, near misses,
// doubles and ties, and lengths on both sides of a small tolerance.
pub fn tangle(seed: u64) -> List<Segment> {
  var rng = random.new(seed)
  side = rng.between(2, 5)
  spacing = rng.between(1, 40)
  jitter = rng.below(8)
  drawn(List.filled_by(rng.below(41), _ => {
    var row = [0; 4]
    for edit number in row {
      number = (rng.below(side) - 1) * spacing + rng.between(0, jitter)
    }

    row
  }))
}

pub type SmallTolerance = Int where 0 <= it <= 24

// The models' own measure, which shares nothing with the program's.
pub fn squared(a: Point, b: Point) -> Int { (a.x - b.x).pow(2) + (a.y - b.y).pow(2) }

// Puts the segments on a sheet, `page_size` to a page.
pub fn sheet_of(segments: [Segment], tiles: Tiles, page_size: Size = 16) -> Sheet {
  Sheet.new(segments.chunks(page_size).map(chunk => Page.new(chunk, tiles)), tiles)
}

// The scraps in the order of their lines.
pub fn scraps_of(sheet: Sheet) -> List<Scrap> {
  var scraps = List<Scrap>()
  sheet.each_page((first, size) => for index in 0..size { scraps.push(first + u32(index)) })
  scraps.sorted_by(scrap => sheet.line(scrap))
}

pub fn segments_of(sheet: Sheet) -> List<Segment> {
  scraps_of(sheet).map(scrap => sheet.segment(scrap))
}
