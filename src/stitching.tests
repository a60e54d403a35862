import ./drawing { SmallTolerance, drawn, scatter, sheet_of, tangle }
import ./flat
import ./geometry { Segment }
import ./tiles { Tiles }

// From tiles that nearly every scrap reaches out of, to tiles that hold all of them.
type TileBits = Int where 0 <= it <= 6

fn expect_plain_plan(input: [Segment], tolerance: Int, bits: TileBits) {
  expect flat.of_sheet(sheet_of(input, Tiles.of_cells(tolerance, bits)))
    == flat.plain(input, tolerance)
}

test "tiles don't change the plan for a tangle" (
  seed: u64,
  tolerance: SmallTolerance,
  bits: TileBits,
) {
  expect_plain_plan(tangle(seed), tolerance, bits)
}

test "tiles don't change the plan for strokes" (
  seed: u64,
  tolerance: SmallTolerance,
  bits: TileBits,
) {
  expect_plain_plan(scatter(seed, tolerance), tolerance, bits)
}

test "artwork with a crowd is left to the full rules" (seed: u64, bits: TileBits) {
  rows: List<[Int; 4]> =
    scatter(seed, 5).map(each => [each.from.x, each.from.y, each.to.x, each.to.y])
  input = drawn(rows + List.filled(half_crowd + 1, [0, 0, -50, -50]))
  expect stitch(sheet_of(input, Tiles.of_cells(5, bits))) fails TooDense {}
  expect_plain_plan(input, 5, bits)
}
