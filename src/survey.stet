// The part of the audit that looks at every scrap that's cut. Most runs lie in one bin, whose
// scraps are quicker to load together, so it goes a bin at a time.
import parallel
import ./ends { End }
import ./extents { Extent }
import ./geometry { Point, Tolerance, is_close, no_farther }
import ./groups { Groups }
import ./nesting { is_extent_of }
import ./rules { is_joined_up, surrounds }
import ./sheet { Sheet }
import ./tiles { Bin, bin_count }

// Returns each run's extent, or none if one has a join that's too wide.
pub fn measure(runs: [[End]], sheet: Sheet) -> List<Extent>? {
  claim if result is some(found) {
    found.size == runs.size and every n, run in runs { is_sound(run, found[n], sheet) }
  }

  bins = parallel.map(runs, run => u16(sheet.bin_of(run[0] / 2)))
  by_bin = Groups.new(bins, bin_count)
  surveys = parallel.filled_by(bin_count, bin => survey_bin(runs, by_bin.members[bin], bin, sheet))
  if surveys.any(each => each.has_wide_join) { return none }
  prove every n, run in runs {
    is_sound(run, surveys[bins[n]].extents[by_bin.ranks[n]], sheet)
  }

  parallel.filled_by(runs.size, n => surveys[bins[n]].extents[by_bin.ranks[n]])
}

pub spec fn is_sound(run: [End], extent: Extent, sheet: Sheet) -> Bool {
  opaque
  is_joined_up(run, sheet) and is_extent_of(extent, run, sheet)
}

// What's found in one bin. `extents` has one for each run.
data Survey { has_wide_join: Bool = false, extents: List<Extent> = [] }

spec fn are_sound(runs: [[End]], members: [u32], found: [Extent], sheet: Sheet) -> Bool {
  found.size == members.size and every rank, member in members {
    member < runs.size and is_sound(runs[member], found[rank], sheet)
  }
}

// `members` has the positions of the bin's runs.
simd fn survey_bin(runs: [[End]], members: [u32], bin: Bin, sheet: Sheet) -> Survey {
  claim result.has_wide_join or are_sound(runs, members, result.extents, sheet)

  if members.is_empty() { return Survey {} }
  _ = sheet.prefetch_bin(bin)
  var scratch = List<Point>(), found = List<Extent>()
  found.reserve_exact(members.size)
  for rank, member in members {
    invariant are_sound(runs, members[..rank], found, sheet)

    run = runs[member]
    scratch.grow_to(2 * run.size, Point { x: 0, y: 0 })
    edit route = scratch[..2 * run.size]
    sheet.load_route(run, edit route)
    if not has_close_joins(route, sheet.tiles.tolerance) { return Survey { has_wide_join: true } }
    found.push(Extent.around(route))
    proof route_gives_extent(run, route, found[rank], sheet)
    prove is_sound(run, found[rank], sheet)
  }

  Survey { extents: found }
}

proof fn route_gives_extent(run: [End], route: [Point], extent: Extent, sheet: Sheet) {
  require sheet.is_route_of(route, run)
  require every outer: Extent {
    extent.fits_in(outer) == route.all(point => outer.holds(point))
  }

  claim is_extent_of(extent, run, sheet)

  prove every n, point in route {
    point == sheet.position(run[n / 2]) or point == sheet.far_position(run[n / 2])
  }

  prove every outer: Extent {
    surrounds(outer, run, sheet) == route.all(point => outer.holds(point))
  }
}

inline fn has_close_joins(route: [Point], tolerance: Tolerance) -> Bool {
  claim if result {
    every n in 1..route.size / 2 { no_farther(route[2 * (n - 1) + 1], route[2 * n], tolerance) }
  }

  for n in 1..route.size / 2 {
    if not is_close(route[2 * n - 1], route[2 * n], tolerance) { return false }
  }

  true
}
