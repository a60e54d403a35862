import ../joining/stitching
import ../shapes/enclosures
import ../shapes/shapes
import ../testing/drawing { polygon }
import ../testing/traced { sheet_with }

// The lines of the one path, from the start that's chosen for it in place of `given`.
fn lines_from_start(rows: [[Int; 4]], given: Start = Start {}) -> List<Int>? {
  sheet = sheet_with(rows)
  joined = stitching.join(sheet)
  var paths = cuts.trace(sheet, joined.runs, joined.partners)
  expect paths.size == 1
  paths[0].cut = given.applied_to(paths[0].cut)
  network = Network.of(paths, sheet, none) else panic("it has a junction")
  found = shapes.find(network, sheet)
  vinyl = Vinyl.new(found, enclosures.find(found, network, sheet), network)
  start = try vinyl.start_for(0, network)
  start.applied_to(paths[0].cut).entries().map(entry => sheet.line(entry / 2))
}

const notched: List<[Int; 4]> =
  polygon([(0, 0), (99, 0), (99, 99), (0, 99), (0, 60), (20, 50), (0, 40)])

const hole: List<[Int; 4]> = polygon([(20, 50), (60, 30), (60, 70)])

test "a path that finishes its outline last keeps its start" {
  expect lines_from_start(notched + hole) == [1, 2, 3, 4, 5, 8, 9, 10, 6, 7]
}

test "an open path is reversed to finish its hole first" {
  rows = notched + polygon([(40, 50), (60, 30), (60, 70)]) + [[20, 50, 40, 50]]
  expect lines_from_start(rows, Start { is_reversed: each(false, true) }) is some(lines)
    and lines[..3].sorted() == [8, 9, 10]
}

test "a closed path is turned so that it ends on its outline" {
  given = Start { skipped: each(0..10), is_reversed: each(false, true) }
  expect lines_from_start(notched + hole, given) is some([.., last]) and last <= 7
}

test "no start will do for a path with a hole at both ends" {
  expect lines_from_start(notched + hole + [[60, 70, 80, 80]]) is none
}
