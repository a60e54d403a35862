// Helpers that make cuts and plans without the planner, for the tests of what looks at them.
import ../geometry/geometry { Tolerance }
import ../paths/cuts { Cut }
import ../paths/gaps
import ../plan { Plan }
import ../sheet/sheet { Sheet }
import ../sheet/tiles { Tiles }
import ./drawing { drawn, scraps_of, sheet_of }

// Cuts each path just as it's drawn. It's closed if it ends exactly where it starts.
pub fn cuts_of(paths: [List<[Int; 4]>], tolerance: Tolerance = 0) -> (List<Cut>, Sheet) {
  sheet = sheet_of(drawn(paths.flatten()), Tiles.new(tolerance))
  var rest = scraps_of(sheet), cuts = List<Cut>()
  for path in paths {
    entries = rest[..path.size].map(scrap => 2 * scrap)
    cuts.push(Cut { runs: [entries], is_closed: path[0][..2] == path[path.size - 1][2..] })
    rest.remove_range(0, path.size)
  }

  (cuts, sheet)
}

// It lists the cuts' open ends, and has no discards or nests.
pub fn plan_of(take cuts: List<Cut>, sheet: Sheet) -> Plan {
  Plan { open_ends: gaps.open_ends(sheet, cuts), cuts, discards: [] }
}
