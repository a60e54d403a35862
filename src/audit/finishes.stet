// The part of the audit that goes by shapes, whichever paths cut them.
import parallel
import ../geometry/ends { End }
import ../paths/cuts { Cut }
import ../plan { Nest }
import ../rules { all_entries, are_cut_by, is_of_outer_shape, outline_is_last }
import ../sheet/sheet { Scrap, Sheet }

pub fn outlines_are_last(cuts: [Cut], nests: [Nest], sheet: Sheet) -> Bool {
  claim if result { nests.all(nest => outline_is_last(nest, all_entries(cuts))) }

  if nests.is_empty() { return true }
  entries = in_order(cuts)
  times = times_of(entries, sheet.scrap_limit())
  not parallel.map(nests, nest => is_in_order(nest, times, entries)).has(false)
}

fn in_order(cuts: [Cut]) -> List<End> {
  claim result == all_entries(cuts)

  var entries = List<End>()
  entries.reserve_exact(cuts.sum(cut => cut.size()))
  for cut in cuts {
    for run in cut.runs { entries.extend(run) }
  }

  entries
}

// When each scrap is cut. Nothing is proved of it, since each time is checked as it's used.
fn times_of(entries: [End], scrap_limit: Size) -> List<u32> {
  var times = List.filled(scrap_limit, u32(0))

  // Nearly every write misses the cache, so it pays for several cores to read all the entries.
  times.parallel_chunks(scrap_limit.ceil_div(4), (first, edit part) => {
    for time, entry in entries {
      if edit part.get(Int(entry / 2) - first) is some(slot) { slot = u32(time) }
    }
  })

  times
}

fn is_in_order(nest: Nest, times: [u32], entries: [End]) -> Bool {
  claim if result { outline_is_last(nest, entries) }

  last = nest.outline.max_by(scrap => times[scrap]) else return false
  finish = times[last]
  entries[finish] / 2 == last
    and are_done(nest.rest, finish, times, entries)
    and are_done(nest.inside, finish, times, entries)
}

fn are_done(scraps: [Scrap], deadline: u32, times: [u32], entries: [End]) -> Bool {
  claim if result { are_cut_by(scraps, deadline, entries) }

  parallel.find_where(scraps, scrap => not is_done(scrap, deadline, times, entries)) is none
}

fn is_done(scrap: Scrap, deadline: u32, times: [u32], entries: [End]) -> Bool {
  claim if result { rules.is_cut_by(scrap, deadline, entries) }

  times[scrap] <= deadline and entries[times[scrap]] / 2 == scrap
}

pub fn which_may_wait(cuts: [Cut], nests: [Nest], sheet: Sheet) -> List<Bool> {
  claim result.size == cuts.size
  claim every n, cut in cuts {
    if result[n] { rules.may_wait(cut, nests) }
  }

  if nests.is_empty() { return List.filled(cuts.size, false) }
  is_outer = outer_scraps(nests, sheet.scrap_limit())
  parallel.map(cuts, cut => cut.runs.any(run => run.any(entry => is_outer[entry / 2])))
}

fn outer_scraps(nests: [Nest], scrap_limit: Size) -> List<Bool> {
  claim every scrap, is_outer in result {
    if is_outer { is_of_outer_shape(scrap, nests) }
  }

  var marks = List.filled(scrap_limit, false)
  for nest in nests {
    for scrap in nest.outline { marks[scrap] = true }
    for scrap in nest.rest { marks[scrap] = true }
  }

  marks
}
