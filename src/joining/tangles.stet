// Applies the rules for doubles and joins in full, to scraps of the sheet.
import graph
import parallel
import ../geometry/ends { End, each_chain, no_end, opposite, point_of, segment_of }
import ../geometry/geometry { Point, Segment }
import ../sheet/sheet { Scrap, Sheet }
import ./discards { Discard }
import ./doubles
import ./joins
import ./runs { Joined, Run, Stitched, end_of, on_sheet }
import ./sweep

// How many plain joins along a thread are looked at first. Twins nearly always part or merge by
// then.
const usual_depth = 3

// `kept` has the scrap of each of `segments`, and those are what the ends in `partners` refer to.
data Untangled {
  kept: List<Scrap>,
  segments: List<Segment>,
  partners: List<End?>,
  discards: List<Discard>,
}

// The scraps have to be in the order of the input. `cut_off` has the ends of the sheet where their
// strokes go on without them, and the result is none if the rules had to know how.
fn untangle(sheet: Sheet, scraps: [Scrap], cut_off: [End] = []) -> Untangled? {
  tolerance = sheet.tiles.tolerance
  input = parallel.map(scraps, scrap => sheet.segment(scrap))
  frontier = cut_off.map(end => {
    line = sheet.line(end / 2)
    u32(2 * input.partition_point(segment => segment.line < line)) + end % 2
  })

  var sifted = doubles.sift(input, tolerance, frontier)
  if sifted.was_cut_off { return none }
  discards = parallel.map(sifted.discards, discard => discard.renumbered(scraps))
  var kept = List<Scrap>(), next = 0
  kept.reserve_exact(sifted.kept.size)
  for discard in sifted.discards {
    kept.extend(scraps[next..discard.scrap])
    next = discard.scrap + 1
  }

  kept.extend(scraps[next..])
  partners = joins.join(sifted.kept, tolerance, sifted.sides)
  Untangled { kept, segments: take sifted.kept, partners, discards }
}

// Joins the whole sheet.
pub fn join_all(sheet: Sheet) -> Joined {
  Untangled { kept, segments, partners, discards } =
    untangle(sheet, sheet.scraps()) else panic("nothing is cut off")
  var chains = List<List<End>>(), loops = List<End>()
  each_chain(partners.map(partner => partner else no_end), [], (chain, is_loop) => {
    start = u32(2 * chains.size)
    loops.extend(if is_loop { [start + 1, start] } else { [no_end, no_end] })
    chains.push(copy chain)
  })

  points = parallel.filled_by(partners.size, end => point_of(segments, u32(end)))
  runs = parallel.map(chains, chain => {
    var scratch = List<Point>()
    Run.new(sheet, kept, points, chain, edit scratch)
  })

  Joined { runs, partners: loops, discards: [discards], has_plain_runs: false }
}

// Runs that are joined already, and whose two ends, or one of them, are undecided. `legs` has the
// end at which each run is entered.
data Thread { legs: List<End> }

fn Thread.run_ends(self) -> [End; 2] { [@legs[0], opposite(@legs[@legs.size - 1])] }

// What the full rules decide about one tangle: the partner of each undecided end of a run, and the
// runs that are copies, each with its original.
data Verdict { partners: List<(End, End?)> = [], copies: List<(Size, Scrap)> = [] }

// Decides the ends that are left. A tangle is a set of threads whose undecided ends reach each
// other. The rules never look from one tangle into another, so each can have a core of its own.
pub fn settle_rest(sheet: Sheet, edit all: Stitched) {
  tangles = find_tangles(sheet, all)
  if all.joints.has(:twinned) {
    all.discards.parallel_each((_, edit bin) => bin.sort_by_int(discard => original_of(discard)))
  }

  for verdict in parallel.map(tangles, tangle => judge(sheet, all, tangle)) {
    for (run_end, partner) in verdict.partners {
      all.joints[run_end] = if partner is some(other) { :to(other) } else { :open }
    }

    for (run, original) in verdict.copies { all.drop(sheet, run, original) }
  }
}

fn original_of(discard: Discard) -> Int {
  if discard.why is :double_of(scrap) { scrap } else { -1 }
}

// The discards have to be sorted by `original_of`. So far, no scrap has lost more than one copy.
fn copy_of(scrap: Scrap, discards: [Discard]) -> Scrap? {
  discard = try discards.get(discards.partition_point(discard => original_of(discard) < scrap))
  if original_of(discard) == scrap { discard.scrap } else { none }
}

fn find_tangles(sheet: Sheet, all: Stitched) -> List<List<Thread>> {
  var threads = List<Thread>(), points = List<Point>(), owners = List<Size>()
  each_chain(all.partners(), [], (legs, _) => {
    count = points.size
    for run_end in [legs[0], opposite(legs[legs.size - 1])] {
      if not all.joints[run_end].is_undecided() { continue }
      points.push(sheet.point(end_of(all.runs, run_end)))
      owners.push(threads.size)
    }

    if points.size > count { threads.push(Thread { legs: copy legs }) }
  })

  var sets = graph.UnionFind.new()
  sweep.each_pair(points, _ => true, sheet.tiles.tolerance, (a, b) => {
    _ = sets.union(owners[a], owners[b])
  })

  var tangles = List.filled(threads.size, List<Thread>())
  labels = sets.labels(threads.size)
  for index, thread in take threads { tangles[labels[index]].push(thread) }
  tangles.into_filtered(tangle => not tangle.is_empty())
}

fn judge(sheet: Sheet, all: Stitched, tangle: [Thread]) -> Verdict {
  var run_ends = Map<End, End>(), has_twins = false
  for thread in tangle {
    for run_end in thread.run_ends() {
      if all.joints[run_end].is_undecided() { run_ends[end_of(all.runs, run_end)] = run_end }
      if all.joints[run_end] == :twinned { has_twins = true }
    }
  }

  // Twins are followed along their strokes. Without them, only the ends themselves matter.
  for depth in [usual_depth, Int.max_value()] {
    var excerpt = Excerpt { scraps: run_ends.map((end, _) => end / 2) }
    if has_twins {
      for thread in tangle { excerpt.add_thread(sheet, all, thread, depth) }
    }

    if excerpt.untangle(sheet) is some(untangled) { return verdict_on(run_ends, untangled) }
  }

  panic("whole threads aren't cut off")
}

// Some scraps in any order, and the ends where their strokes go on without them.
data Excerpt { scraps: List<Scrap> = [], cut_off: List<End> = [] }

fn Excerpt.untangle(take self, sheet: Sheet) -> Untangled? {
  sheet.sort_by_line(edit @scraps, scrap => scrap)
  @scraps.dedup()
  untangle(sheet, @scraps, @cut_off)
}

// Adds the thread's scraps and their copies, as far as `depth` plain joins from each undecided end.
fn Excerpt.add_thread(edit self, sheet: Sheet, all: Stitched, thread: Thread, depth: Int) {
  [first, last] = thread.run_ends()
  backward = thread.legs.reversed().map(leg => opposite(leg))
  var ahead: (Int, End?) = (0, none), behind = ahead
  if all.joints[first].is_undecided() { ahead = @add_from(sheet, all, thread.legs, depth) }
  if all.joints[last].is_undecided() { behind = @add_from(sheet, all, backward, depth) }
  if ahead.0 + behind.0 >= thread.legs.sum(leg => all.runs[segment_of(leg)].entries.size) { return }
  for frontier in [ahead.1, behind.1] {
    if frontier is some(end) { @cut_off.push(end) }
  }
}

// Returns how many of the legs' scraps were added, and the end where that stopped short, if it did.
// It only stops at a plain join: a near miss between two scraps that have no copy. So every double
// and every exact outline in the excerpt is whole.
fn Excerpt.add_from(
  edit self,
  sheet: Sheet,
  all: Stitched,
  legs: [End],
  depth: Int,
) -> (Int, End?) {
  var count = 0, plain_joins = 0, plain_exit: End? = none
  for leg in legs {
    entries = all.runs[segment_of(leg)].entries
    for index in 0..entries.size {
      entry = if leg % 2 == 0 {
        entries[index]
      } else {
        opposite(entries[entries.size - 1 - index])
      }

      repeat = copy_of(entry / 2, all.discards[sheet.bin_of(entry / 2)])
      if plain_exit is some(exit) and repeat is none and sheet.point(exit) != sheet.point(entry) {
        plain_joins += 1
        if plain_joins == depth { return (count, exit) }
      }

      @scraps.push(entry / 2)
      if repeat is some(scrap) { @scraps.push(scrap) }
      plain_exit = if repeat is none { opposite(entry) } else { none }
      count += 1
    }
  }

  (count, none)
}

// `run_ends` has the end of a run that each undecided end of the sheet is.
fn verdict_on(run_ends: Map<End, End>, untangled: Untangled) -> Verdict {
  var verdict = Verdict {}
  for end, partner in untangled.partners {
    run_end = run_ends.get(on_sheet(untangled.kept, u32(end))) else continue
    other_run_end = partner.map(other => {
      run_ends.get(on_sheet(untangled.kept, other))
        else panic("only undecided ends reach each other")
    })

    verdict.partners.push((run_end, other_run_end))
  }

  for discard in untangled.discards {
    run_end = run_ends.get(2 * discard.scrap) else continue
    :double_of(original) = discard.why else panic("every scrap in a run has a length")
    verdict.copies.push((segment_of(run_end), original))
  }

  verdict
}
