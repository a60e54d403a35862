// Checks a finished plan against the input, so that a bug in the fast code can't spoil a sheet of
// vinyl.
import parallel
import ./cuts { Cut }
import ./ends { End }
import ./geometry { Segment, Tolerance, is_close, is_within }
import ./plan { Plan }
import ./sheet { Scrap, Sheet }
import ./tiles { Bin, bin_count }

// No join spans more than the tolerance, including the one that closes a cut.
pub fn joins_are_close(plan: Plan, sheet: Sheet, tolerance: Tolerance) -> Bool {
  bins = runs_by_bin(plan.cuts, sheet)
  parallel.find_where(plan.cuts, cut => has_wide_seam(sheet, cut, tolerance)) is none
    and parallel.find_where(bins, bin => has_wide_join(sheet, bin, tolerance)) is none
}

// Looks at the joins between the cut's runs.
fn has_wide_seam(sheet: Sheet, cut: Cut, tolerance: Tolerance) -> Bool {
  for index, run in cut.runs {
    before = if index > 0 {
      cut.end_before(index, 0)
    } else if cut.is_closed {
      cut.finish()
    } else {
      continue
    }

    if not is_within(sheet.point(before), sheet.point(run[0]), tolerance) { return true }
  }

  false
}

// Every run is in one of these. Most lie in one bin, whose scraps are quicker to load together.
data BinRuns { bin: Bin, runs: List<[End]> }

fn runs_by_bin(cuts: [Cut], sheet: Sheet) -> List<BinRuns> {
  var runs = List<[End]>(), found = List.filled_by(bin_count, bin => BinRuns { bin, runs: [] })
  for cut in cuts {
    for run in cut.runs { runs.push(run) }
  }

  bins = parallel.map(runs, run => sheet.bin_of(run[0] / 2))
  for index, run in runs { found[bins[index]].runs.push(run) }
  found
}

// Looks at the joins within each run.
simd fn has_wide_join(sheet: Sheet, group: BinRuns, tolerance: Tolerance) -> Bool {
  if group.runs.is_empty() { return false }
  _ = sheet.prefetch_bin(group.bin)
  for run in group.runs {
    var knife = sheet.point(run[0])
    for entry in run {
      segment = sheet.segment_from(entry)
      if not is_close(knife, segment.from, tolerance) { return true }
      knife = segment.to
    }
  }

  false
}
