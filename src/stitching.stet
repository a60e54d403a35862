// Joins the sheet in three rounds. Each bin's plain junctions are settled on a core of its own,
// which leaves long runs. Those on the tiles' borders are settled next, and what's still undecided
// goes to the full rules.
import arrays
import parallel
import splitmix
import ./discards { Dropped, Why }
import ./ends { End, each_chain, opposite, segment_of }
import ./geometry { Point }
import ./junctions { Joint, Junctions, Role }
import ./neighbors { max_in_cell }
import ./runs { Joined, Run, Stitched, end_of, on_sheet }
import ./sheet { Scrap, Sheet }
import ./sweep { TooDense }
import ./tangles
import ./tiles { Bin, bin_count }

// The full rules treat a crowd differently, and count it by hash bucket, which may hold two cells.
// So artwork that has even half a crowd in one cell is left to them whole.
const half_crowd = max_in_cell / 2

// Any artwork may have this many tangled ends. Past that, it's quicker to leave it to the full
// rules once a quarter of its ends are.
const few_tangled = 1000

// The result is the one that `tangles.join_all` gives, except in how it's divided into runs.
pub fn join(sheet: Sheet) -> Joined {
  stitched = stitch(sheet) catch TooDense(_) { return tangles.join_all(sheet) }
  partners = stitched.joints.map(joint => joint.partner())
  Joined { runs: take stitched.runs, partners, discards: take stitched.discards }
}

fn stitch(sheet: Sheet) -> Stitched {
  bins = parallel.filled_by(bin_count, bin => stitch_bin(sheet, bin))
  check_tangled(bins.sum(bin => bin.tangled), sheet)
  var all = Stitched {}
  all.runs.reserve_exact(bins.sum(bin => bin.runs.size))
  all.discards.reserve_exact(bins.sum(bin => bin.discards.size) * 9 / 8)
  for bin in take bins {
    offset = u32(all.joints.size)
    for joint in bin.joints {
      all.joints.push(if joint is :to(end) { :to(offset + end) } else { joint })
    }

    all.runs.append(take bin.runs)
    all.discards.append(take bin.discards)
  }

  stitch_borders(sheet, edit all)
  check_tangled(all.tangled, sheet)
  tangles.settle_rest(sheet, edit all)
  all
}

fn check_tangled(count: Size, sheet: Sheet) {
  if count > max(few_tangled, sheet.size / 2) { fail TooDense {} }
}

simd fn stitch_bin(sheet: Sheet, bin: Bin) -> Stitched {
  tiles = sheet.tiles
  (size, visitors) = (sheet.prefetch_bin(bin), sheet.visitors_to(bin))
  var stitched = Stitched {}
  if size == 0 { return stitched }
  var junctions = Junctions.new(tiles.tolerance, size + visitors.size)
  var census = Census.new(2 * size + visitors.size, tiles.cells.shift), scraps = List<Scrap>()
  scraps.reserve_exact(size)
  sheet.each_in_bin(bin, (scrap, segment) => {
    if segment.from == segment.to {
      stitched.discards.push(Dropped { scrap, why: :zero_length })
      return
    }

    is_here = tiles.are_together(segment.from, segment.to)
    census.add(segment.from)
    if is_here { census.add(segment.to) }
    to = if is_here { role_at(sheet, segment.to) } else { :absent }
    junctions.add(segment, role_at(sheet, segment.from), to)
    scraps.push(scrap)
  })

  for scrap in visitors {
    segment = sheet.segment(scrap)
    census.add(segment.to)
    junctions.add(segment, :absent, :outer)
  }

  if census.has_crowd { fail TooDense {} }
  settled = junctions.settle()
  joints = settled.joints
  stitched.tangled = settled.tangled
  for double in settled.doubles {
    why = Why.double_of(scraps[double.original])
    stitched.discards.push(Dropped { scrap: scraps[double.repeat], why })
  }

  each_chain(
    scraps.size,
    end => joints[end].partner(),
    (chain, is_loop) => {
      if joints[chain[0]] == :dropped { return }
      start = u32(stitched.joints.size)
      stitched.joints.push(if is_loop { :to(start + 1) } else { joints[chain[0]] })
      stitched.joints.push(
        if is_loop { :to(start) } else { joints[opposite(chain[chain.size - 1])] }
      )
      stitched.runs.push(Run.new(sheet, scraps, chain, end => junctions.points[end]))
    },
  )

  stitched
}

inline fn role_at(sheet: Sheet, point: Point) -> Role {
  if sheet.tiles.is_inner(point) { :inner } else { :outer }
}

// Counts the ends in each cell, by its hash. A count can only be too high.
type Census { counts: List<u8>, cell_shift: Shift, hash_shift: Shift, has_crowd: Bool = false }

type Shift = Int where 0 <= it < 64

fn Census.new(ends: Size, cell_shift: Shift) -> Census {
  require ends > 0

  bits = ends.bit_width()
  Census { counts: List.filled(1 << bits, u8(0)), cell_shift, hash_shift: 64 - bits }
}

inline fn Census.add(edit self, point: Point) {
  cell = (u64.wrap(point.x >> @cell_shift) <<% 32) +% u64.wrap(point.y >> @cell_shift)
  edit count = @counts[Int((cell *% splitmix.increment) >> @hash_shift)]
  if count == half_crowd { @has_crowd = true } else { count += 1 }
}

// A scrap that has an undecided end. `tips` has the end of a run that each of its ends is, if that
// one is undecided.
data Border { scrap: Scrap, line: Int, tips: [End?; 2] }

fn stitch_borders(sheet: Sheet, edit all: Stitched) {
  var borders = List<Border>()
  for number, joint in all.joints {
    if not joint.is_undecided() { continue }
    tip = u32(number)
    end = end_of(all.runs, tip)
    if borders.last() is not some(last) or last.scrap != end / 2 {
      borders.push(Border { scrap: end / 2, line: 0, tips: [none, none] })
    }

    borders[borders.size - 1].tips[end % 2] = tip
  }

  borders.parallel_each((_, edit border) => { border.line = sheet.line(border.scrap) })
  parallel.sort_by_int(edit borders, border => border.line)
  var junctions = Junctions.new(sheet.tiles.tolerance, borders.size)
  for border in borders {
    roles = arrays.map(border.tips, tip => match tip {
      none => Role.absent
      some(end) => if all.joints[end] == :doubled { :doubled } else { :inner }
    })

    junctions.add(sheet.segment(border.scrap), roles[0], roles[1])
  }

  settled = junctions.settle()
  all.tangled = settled.tangled
  for end, joint in settled.joints {
    tip = borders[end / 2].tips[end % 2] else continue
    all.joints[tip] = if joint is :to(other) {
      :to(borders[other / 2].tips[other % 2] else panic("an end that's absent isn't joined"))
    } else {
      joint
    }
  }

  for double in settled.doubles {
    repeat = borders[double.repeat]
    run = segment_of(repeat.tips[0] else panic("both ends of a twin are undecided"))
    all.drop(run, :double_of(borders[double.original].scrap))
  }
}
