// The part of the audit that looks at every scrap that's cut. Most runs lie in one bin, whose
// scraps are quicker to load together, so it goes a bin at a time.
import parallel
import ../geometry/ends { End }
import ../geometry/extents { Extent }
import ../geometry/geometry { Point, Tolerance, is_close, no_farther }
import ../rules { is_joined_up }
import ../sheet/sheet { Sheet }
import ../sheet/tiles { Bin, bin_count }
import ./audit { Flaw }
import ./copies { Collector, Compared }
import ./groups { Groups }
import ./nesting { is_extent_of }

// Returns each run's extent. Fails if one has a join that's too wide, or two scraps are copies.
pub fn measure(runs: [[End]], sheet: Sheet) -> List<Extent> {
  claim if succeeds {
    result.size == runs.size and every n, run in runs { is_sound(run, result[n], sheet) }
  }

  claim if succeeds { rules.have_no_copy(runs.flat_map(run => run), sheet) }

  bins = bins_of(runs, sheet)
  by_bin = Groups.new(bins, bin_count)
  surveys = parallel.filled_by(bin_count, bin => survey_bin(runs, by_bin.members[bin], bin, sheet))
  if surveys.any(each => each.has_wide_join) { fail Flaw.wide_join }
  compared = surveys.map(each => each.compared)
  prove every n, run in runs { run.all(entry => compared[bins[n]].entries.has(entry)) }
  if copies.has_copy(runs, compared, sheet) { fail Flaw.copy_cut }

  parallel.filled_by(runs.size, n => surveys[bins[n]].extents[by_bin.ranks[n]])
}

// A run goes with the bin of its first scrap. The claim saves `measure`'s proof from looking
// inside.
fn bins_of(runs: [[End]], sheet: Sheet) -> List<u16> {
  claim result.size == runs.size

  parallel.map(runs, run => u16(sheet.bin_of(run[0] / 2)))
}

pub spec fn is_sound(run: [End], extent: Extent, sheet: Sheet) -> Bool {
  opaque
  is_joined_up(run, sheet) and is_extent_of(extent, run, sheet)
}

// What's found in one bin. `extents` has one for each run.
data Survey { has_wide_join: Bool, extents: List<Extent>, compared: Compared }

spec fn are_sound(runs: [[End]], members: [u32], found: [Extent], sheet: Sheet) -> Bool {
  found.size == members.size and every rank, member in members {
    member < runs.size and is_sound(runs[member], found[rank], sheet)
  }
}

spec fn are_among(runs: [[End]], members: [u32], entries: [End]) -> Bool {
  every member in members {
    member < runs.size and runs[member].all(entry => entries.has(entry))
  }
}

// `members` has the positions of the bin's runs.
simd fn survey_bin(runs: [[End]], members: [u32], bin: Bin, sheet: Sheet) -> Survey {
  claim result.has_wide_join or are_sound(runs, members, result.extents, sheet)
  claim result.compared.is_right(bin, sheet) and are_among(runs, members, result.compared.entries)

  size = if members.is_empty() { 0 } else { sheet.prefetch_bin(bin) }
  var scratch = List<Point>(), found = List<Extent>(), has_wide_join = false
  var collector = Collector { bin }
  found.reserve_exact(members.size)
  collector.entries.reserve_exact(size)
  collector.marks.reserve_exact(size)
  for rank, member in members {
    invariant found.size == rank
      and (has_wide_join or are_sound(runs, members[..rank], found, sheet))

    run = runs[member]
    scratch.grow_to(2 * run.size, Point { x: 0, y: 0 })
    edit route = scratch[..2 * run.size]
    sheet.load_route(run, edit route)
    if not has_close_joins(route, sheet.tiles.tolerance) { has_wide_join = true }
    found.push(Extent.around(route))
    proof route_gives_extent(run, route, found[rank], sheet)
    collector.add(run, route, sheet)
  }

  Survey { has_wide_join, extents: found, compared: collector.compare(sheet) }
}

proof fn route_gives_extent(run: [End], route: [Point], extent: Extent, sheet: Sheet) {
  require sheet.is_route_of(route, run)
  require every outer: Extent {
    extent.fits_in(outer) == route.all(point => outer.holds(point))
  }

  claim is_extent_of(extent, run, sheet)
}

inline fn has_close_joins(route: [Point], tolerance: Tolerance) -> Bool {
  claim if result {
    every n in 1..route.size / 2 { no_farther(route[2 * (n - 1) + 1], route[2 * n], tolerance) }
  }

  for n in 1..route.size / 2 {
    if not is_close(route[2 * n - 1], route[2 * n], tolerance) { return false }
  }

  true
}
