import random
import ../geometry/cells { Cells, bucket }
import ../geometry/geometry { Point, Segment }
import ../sheet/tiles { Tiles }
import ../testing/drawing { SmallTolerance, drawn, overdrawn, polygon, scatter, sheet_of, tangle }
import ../testing/flat
import ./neighbors { max_in_cell }

// From tiles that nearly every scrap reaches out of, to tiles that hold all of them.
type TileBits = Int where 0 <= it <= 6

// The pieces at its tip are twins at a tolerance of 50.
const open_wedge: List<[Int; 4]> = [
  [0, 0, 400, 20],
  [400, 20, 2000, 400],
  [0, 0, 400, -20],
  [400, -20, 2000, -400],
]

fn expect_plain_plan(input: [Segment], tolerance: Int, bits: TileBits) {
  expect flat.of_sheet(sheet_of(input, Tiles.of_cells(tolerance, bits)))
    == flat.plain(input, tolerance)
}

test "tiles don't change the plan for a tangle" (
  seed: u64,
  tolerance: SmallTolerance,
  bits: TileBits,
) {
  expect_plain_plan(tangle(seed), tolerance, bits)
}

test "tiles don't change the plan for strokes" (
  seed: u64,
  tolerance: SmallTolerance,
  bits: TileBits,
) {
  expect_plain_plan(scatter(seed, tolerance), tolerance, bits)
}

test "tiles don't change the plan for shifted copies and dense cells" (
  seed: u64,
  tolerance: SmallTolerance,
  bits: TileBits,
) {
  expect_plain_plan(overdrawn(seed, tolerance), tolerance, bits)
}

test "a sharp point's sides are followed until its tip is a crowd, with tiles or without" {
  ends_at_tip = max_in_cell + each(0, 1)
  input = drawn(open_wedge + List.filled(ends_at_tip - 2, open_wedge[0]))
  expect flat.make(input, 50).segments.size == if ends_at_tip > 200 { 3 } else { 4 }
  expect_plain_plan(input, 50, each(0, 6))
}

test "artwork with a crowd is left to the full rules" (seed: u64, bits: TileBits) {
  rows: List<[Int; 4]> =
    scatter(seed, 5).map(each => [each.from.x, each.from.y, each.to.x, each.to.y])
  input = drawn(rows + List.filled(max_in_cell + 1, [0, 0, -50, -50]))
  expect stitch(sheet_of(input, Tiles.of_cells(5, bits))) fails TooDense {}
  expect_plain_plan(input, 5, bits)
}

test "sides are followed as far as they go, though their ends never come near each other" {
  // Only the pieces at the tip are twins. After those, the sides are split at different places.
  pieces = each(1, 3, 4, 30)
  upper = List.filled_by(pieces, n => (100 * n + 100, 2))
  lower = List.filled_by(pieces, n => (100 * n + 150, -2))
  far = 100 * pieces + 100
  corners = [(100, -2), (0, 0)][..] + upper + [(far, 500), (far, -500)] + lower.reversed()
  input = drawn(polygon(corners).map(([x1, y1, x2, y2]) => [x1, y1, x2 + 1, y2]))
  expect flat.make(input, 10).discards.is_empty()
  expect_plain_plan(input, 10, each(0, 6))
}

// A letter V with a serif and a sharp notch, 150 mm tall, so that it crosses the borders of the
// usual tiles. It's broken up as the artwork that the program was tuned on is.
test "lettering at its real size gets the plain plan" (seed: u64) {
  var rng = random.new(seed), rows = List<[Int; 4]>()
  corners = [(0, 150), (30, 150), (30, 145), (48, 145), (50, 30), (53, 150), (100, 150), (50, 0)]
  for [x1, y1, x2, y2] in polygon(corners.map(((x, y)) => (x * 1_000_000, y * 1_000_000))) {
    pieces = ((x2 - x1).abs() + (y2 - y1).abs()) / 400_000
    for n in 0..pieces {
      if rng.chance(0.002) { continue }
      for _ in 0..1 + Int(rng.chance(0.05)) {
        (dx, dy) = ((x2 - x1) / pieces, (y2 - y1) / pieces)
        var row = [x1 + n * dx, y1 + n * dy, x1 + (n + 1) * dx, y1 + (n + 1) * dy]
        for edit number in row { number = (number + rng.between(-5000, 5000)) / 100 * 100 }
        if rng.chance(0.5) { row.rotate_left(2) }
        rows.push(row)
      }
    }
  }

  rng.shuffle(edit rows)
  sheet = sheet_of(drawn(rows), Tiles.new(50_000), page_size: 500)
  expect stitch(sheet).runs.size < rows.size / 10
  expect flat.of_sheet(sheet) == flat.plain(drawn(rows), 50_000)
}

// Three wedges have 90 ends at their tips, in cells that share a bucket of the whole sheet's grid.
test "dense cells that are far apart don't add up to a crowd" {
  cells = Cells.for_radius(50)
  ends = 3 * 2 * (open_wedge.size + 88)
  origins = List.filled_by(5000, n => Point { x: 4096 * n + 100, y: 100 })
  by_bucket = origins.group_by(origin => bucket(cells.hash(origin), ends + 1)).values()
  colliding = by_bucket.first_where(group => group.size >= 3) else panic("buckets are few")
  var rows = List<[Int; 4]>()
  for origin in colliding[..3] {
    for [x1, y1, x2, y2] in open_wedge + List.filled(88, open_wedge[0]) {
      rows.push([origin.x + x1, origin.y + y1, origin.x + x2, origin.y + y2])
    }
  }

  expect flat.plain(drawn(rows), 50).cuts.map(cut => cut.entries.size) == [4, 4, 4]
  expect_plain_plan(drawn(rows), 50, each(0, 6))
}
