// The part of the audit that goes by shapes, whichever paths cut them.
import parallel
import ./cuts { Cut }
import ./ends { End }
import ./plan { Nest }
import ./rules { all_entries, are_cut_by, is_of_outer_shape, outline_is_last }
import ./sheet { Scrap, Sheet }

pub fn outlines_are_last(cuts: [Cut], nests: [Nest], sheet: Sheet) -> Bool {
  claim if result { nests.all(nest => outline_is_last(nest, all_entries(cuts))) }

  if nests.is_empty() { return true }
  entries = cuts.flat_map(cut => cut.runs.flatten())
  times = times_of(entries, sheet.scrap_limit())
  not parallel.map(nests, nest => is_in_order(nest, times, entries)).has(false)
}

const uncut = u32.max_value()

spec fn are_times_of(times: [u32], entries: [End]) -> Bool {
  every scrap, time in times {
    time == uncut or (time < entries.size and entries[time] / 2 == scrap)
  }
}

// When each scrap is cut.
fn times_of(entries: [End], scrap_limit: Size) -> List<u32> {
  claim are_times_of(result, entries)

  var times = List.filled(scrap_limit, uncut)
  for time, entry in entries { times[entry / 2] = u32(time) }
  times
}

fn is_in_order(nest: Nest, times: [u32], entries: [End]) -> Bool {
  proved require are_times_of(times, entries)
  claim if result { outline_is_last(nest, entries) }

  last = nest.outline.max_by(scrap => times[scrap]) else return false
  finish = times[last]
  finish != uncut
    and are_done(nest.rest, finish, times, entries)
    and are_done(nest.inside, finish, times, entries)
}

fn are_done(scraps: [Scrap], deadline: u32, times: [u32], entries: [End]) -> Bool {
  proved require are_times_of(times, entries), deadline != uncut
  claim if result { are_cut_by(scraps, deadline, entries) }

  scraps.all(scrap => times[scrap] <= deadline)
}

pub fn which_may_wait(cuts: [Cut], nests: [Nest], sheet: Sheet) -> List<Bool> {
  claim result.size == cuts.size
  claim every n, cut in cuts {
    if result[n] { rules.may_wait(cut, nests) }
  }

  if nests.is_empty() { return List.filled(cuts.size, false) }
  is_outer = outer_scraps(nests, sheet.scrap_limit())
  parallel.map(cuts, cut => cut.runs.any(run => run.any(entry => is_outer[entry / 2])))
}

fn outer_scraps(nests: [Nest], scrap_limit: Size) -> List<Bool> {
  claim every scrap, is_outer in result {
    if is_outer { is_of_outer_shape(scrap, nests) }
  }

  var marks = List.filled(scrap_limit, false)
  for nest in nests {
    for scrap in nest.outline { marks[scrap] = true }
    for scrap in nest.rest { marks[scrap] = true }
  }

  marks
}
