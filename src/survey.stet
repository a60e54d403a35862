// The part of the audit that looks at every scrap that's cut. Most runs lie in one bin, whose
// scraps are quicker to load together, so it goes a bin at a time.
import parallel
import ./ends { End }
import ./geometry { Point, Tolerance, is_close, no_farther }
import ./groups { Groups }
import ./rules { is_joined_up }
import ./sheet { Sheet }
import ./tiles { Bin, bin_count }

pub fn are_joined_up(runs: [[End]], sheet: Sheet) -> Bool {
  claim if result {
    every run in runs { is_joined_up(run, sheet) }
  }

  bins = parallel.map(runs, run => u16(sheet.bin_of(run[0] / 2)))
  by_bin = Groups.new(bins, bin_count)
  verdicts = parallel.filled_by(bin_count, bin => survey_bin(runs, by_bin.members[bin], bin, sheet))
  prove every index, run in runs {
    if verdicts[bins[index]] { is_joined_up(run, sheet) }
  }

  not verdicts.has(false)
}

// `members` has the positions of the bin's runs.
simd fn survey_bin(runs: [[End]], members: [u32], bin: Bin, sheet: Sheet) -> Bool {
  claim if result {
    every member in members { member < runs.size and is_joined_up(runs[member], sheet) }
  }

  if not members.is_empty() { _ = sheet.prefetch_bin(bin) }
  var scratch = List<Point>()
  for rank, member in members {
    invariant every done in members[..rank] { done < runs.size and is_joined_up(runs[done], sheet) }

    run = runs[member]
    scratch.grow_to(2 * run.size, Point { x: 0, y: 0 })
    edit route = scratch[..2 * run.size]
    sheet.load_route(run, edit route)
    if not has_close_joins(route, sheet.tiles.tolerance) { return false }
  }

  true
}

inline fn has_close_joins(route: [Point], tolerance: Tolerance) -> Bool {
  claim if result {
    every n in 1..route.size / 2 { no_farther(route[2 * (n - 1) + 1], route[2 * n], tolerance) }
  }

  for n in 1..route.size / 2 {
    if not is_close(route[2 * n - 1], route[2 * n], tolerance) { return false }
  }

  true
}
