// Joins the sheet in three steps. Each bin's plain junctions are settled on a core of its own,
// which leaves long runs. Those on the tiles' borders are settled next, and what's still undecided
// goes to the full rules.
import parallel
import cpu/simd512
import ../geometry/ends { End, each_chain, opposite, segment_of }
import ../geometry/geometry { Point }
import ../sheet/sheet { Scrap, Sheet }
import ../sheet/tiles { Bin, Tiles, bin_count }
import ./discards { Discard, Why }
import ./runs { Joined, Run, Stitched, end_of }
import ./shortcuts { Role, Shortcuts }
import ./sweep { TooDense }
import ./tangles

// Any artwork may have this many tangled ends. Past that, it's quicker to leave it to the full
// rules once a tenth of its ends are.
const few_tangled = 1000

// The bins are done in this many rounds, to find that out early.
const rounds = 4

// The result is the one that `tangles.join_all` gives, except in how it's divided into runs.
pub fn join(sheet: Sheet) -> Joined {
  stitched = stitch(sheet) catch TooDense(_) { return tangles.join_all(sheet) }
  partners = stitched.partners()
  Joined {
    runs: take stitched.runs,
    partners,
    discards: take stitched.discards,
    has_plain_runs: true,
    tangled_ends: take stitched.tangled_ends,
  }
}

fn stitch(sheet: Sheet) -> Stitched {
  var bins = List<Stitched>()
  while bins.size < bin_count {
    bins.append(parallel.filled_by(bin_count / rounds, n => stitch_bin(sheet, bins.size + n)))
    check_tangled(bins.sum(bin => bin.tangled), sheet)
  }

  var all = Stitched {}
  all.runs.reserve_exact(bins.sum(bin => bin.runs.size))
  all.joints.reserve_exact(bins.sum(bin => bin.joints.size))
  for bin in take bins {
    offset = u32(all.joints.size)
    for joint in bin.joints {
      all.joints.push(if joint is :to(end) { :to(offset + end) } else { joint })
    }

    all.runs.append(take bin.runs)
    all.discards.append(take bin.discards)
  }

  stitch_borders(sheet, edit all)
  check_tangled(all.tangled, sheet)
  for run_end, joint in all.joints {
    if joint.is_undecided() { all.tangled_ends.add(end_of(all.runs, u32(run_end))) }
  }

  tangles.settle_rest(sheet, edit all)
  all
}

fn check_tangled(count: Size, sheet: Sheet) {
  if count > max(few_tangled, 2 * sheet.size / 10) { fail TooDense {} }
}

fn stitch_bin(sheet: Sheet, bin: Bin) -> Stitched {
  var stitched = Stitched { discards: [[]] }
  (scraps, points) = load_bin(sheet, bin, edit stitched.discards[0])
  if scraps.is_empty() { return stitched }
  shortcuts =
    Shortcuts.settle(points, roles_of(points, scraps.size, sheet.tiles), sheet.tiles.tolerance)
  stitched.discards[0].reserve_exact(shortcuts.doubles.size)
  for double in shortcuts.doubles {
    why = Why.double_of(scraps[double.original])
    stitched.discards[0].push(Discard { scrap: scraps[double.repeat], why })
  }

  var scratch = List<Point>()
  repeats = shortcuts.doubles.map(double => double.repeat)
  each_chain(shortcuts.partners[..2 * scraps.size], repeats, (chain, is_loop) => {
    start = u32(stitched.joints.size)
    if is_loop {
      stitched.joints.extend([:to(start + 1), :to(start)])
    } else {
      for run_end in [chain[0], opposite(chain[chain.size - 1])] {
        stitched.joints.push(shortcuts.joint(run_end))
        stitched.tangled += Int(shortcuts.is_tangled(run_end))
      }
    }

    stitched.runs.push(Run.new(sheet, scraps, points, chain, edit scratch))
  })

  stitched
}

// Returns the bin's scraps that have a length, and the points of their ends and then of its
// visitors'.
simd fn load_bin(
  sheet: Sheet,
  bin: Bin,
  edit discards: List<Discard>,
) -> (List<Scrap>, List<Point>) {
  (size, visitors) = (sheet.prefetch_bin(bin), sheet.visitors_to(bin))
  for scrap in visitors { sheet.prefetch(scrap) }
  var scraps = List<Scrap>(), points = List<Point>()
  scraps.reserve_exact(size)
  points.reserve_exact(2 * (size + visitors.size))
  sheet.each_in_bin(bin, (scrap, segment) => {
    if segment.from == segment.to {
      discards.push(Discard { scrap, why: :zero_length })
    } else {
      scraps.push(scrap)
      points.push(segment.from)
      points.push(segment.to)
    }
  })

  for scrap in visitors {
    segment = sheet.segment(scrap)
    points.extend([segment.from, segment.to])
  }

  (scraps, points)
}

// The first `own_count` segments start in this bin. The rest are visitors, and only end in it.
simd fn roles_of(points: [Point], own_count: Size, tiles: Tiles) -> List<Role> {
  simd512.enable()
  own = points[..2 * own_count]
  var roles = own.map(point => if tiles.is_inner(point) { Role.inner } else { :outer })
  for index in 0..own_count {
    if not tiles.are_together(own[2 * index], own[2 * index + 1]) { roles[2 * index + 1] = :absent }
  }

  while roles.size < points.size { roles.extend([Role.absent, :outer]) }
  roles
}

// A scrap that has an undecided end. `run_ends` has the end of a run that each of its ends is, if
// that one is undecided.
data Border { scrap: Scrap, line: Int, run_ends: [End?; 2] }

fn stitch_borders(sheet: Sheet, edit all: Stitched) {
  ends = parallel.filled_by(all.joints.size, run_end => end_of(all.runs, u32(run_end)))
  var borders = List<Border>()
  for number, joint in all.joints {
    if not joint.is_undecided() { continue }
    run_end = u32(number)
    end = ends[run_end]
    if borders.last() is not some(last) or last.scrap != end / 2 {
      borders.push(Border { scrap: end / 2, line: 0, run_ends: [none, none] })
    }

    borders[borders.size - 1].run_ends[end % 2] = run_end
  }

  borders.parallel_each((_, edit border) => { border.line = sheet.line(border.scrap) })
  parallel.sort_by_int(edit borders, border => border.line)
  segments = parallel.map(borders, border => sheet.segment(border.scrap))
  var points = List<Point>(), roles = List<Role>()
  for index, border in borders {
    points.push(segments[index].from)
    points.push(segments[index].to)
    for run_end in border.run_ends {
      roles.push(match run_end {
        none => Role.absent
        some(end) => if all.joints[end] == :doubled { :doubled } else { :inner }
      })
    }
  }

  settled = Shortcuts.settle(points, roles, sheet.tiles.tolerance)
  all.tangled = 0
  for end in 0..points.size {
    run_end = borders[end / 2].run_ends[end % 2] else continue
    joint = settled.joint(u32(end))
    all.tangled += Int(settled.is_tangled(u32(end)))
    all.joints[run_end] = if joint is :to(other) {
      :to(borders[other / 2].run_ends[other % 2] else panic("an end that's absent isn't joined"))
    } else {
      joint
    }
  }

  for double in settled.doubles {
    repeat = borders[double.repeat]
    run = segment_of(repeat.run_ends[0] else panic("both ends of a twin are undecided"))
    all.drop(sheet, run, borders[double.original].scrap)
  }
}
