// Helpers for the tests that look at artwork as it's first joined.
import ../geometry/geometry { Tolerance }
import ../joining/stitching
import ../paths/cuts
import ../shapes/network { Network }
import ../sheet/sheet { Sheet }
import ../sheet/tiles { Tiles }
import ./drawing { drawn, sheet_of }

pub fn sheet_with(rows: [[Int; 4]], tolerance: Tolerance = 0) -> Sheet {
  sheet_of(drawn(rows), Tiles.new(tolerance))
}

pub fn network_of(sheet: Sheet) -> Network? {
  joined = stitching.join(sheet)
  Network.of(cuts.trace(sheet, joined.runs, joined.partners), sheet, joined.tangled_ends)
}

// The lines of these strands, in order.
pub fn lines_of(strands: [Int], network: Network, sheet: Sheet) -> List<Int> {
  strands.flat_map(n => network.strands[n].entries.map(entry => sheet.line(entry / 2))).sorted()
}
