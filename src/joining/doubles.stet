// Drops the segments that have no length, and those that repeat an earlier one. A repeat is a twin
// that isn't another part of the same outline.
import parallel
import ../geometry/cells { Cells, bucket }
import ../geometry/ends { End, opposite, segment_of }
import ../geometry/geometry { Segment, Tolerance }
import ./discards { Discard }
import ./joins
import ./neighbors { are_twins, misfit }
import ./outlines { Outlines }
import ./sides { Strokes, Walks }

// How many segments ahead to start loading buckets, which are nearly always cache misses.
const look_ahead = 8

// All the lists are in the order of the input, and the discards number the segments by their
// positions there. `sides` has the positions in `kept` of the segments that run close to another
// part of their own outline. None of it can be trusted if `was_cut_off`.
pub data Sifted {
  kept: List<Segment>,
  discards: List<Discard>,
  sides: List<Int>,
  was_cut_off: Bool,
}

// The segments may be a part of the artwork. Then `cut_off` has the ends where its strokes go on.
pub fn sift(segments: [Segment], tolerance: Tolerance, cut_off: [End] = []) -> Sifted {
  var found = neighbors.find(segments, tolerance), was_cut_off = false
  for end in cut_off { found[end].is_cut_off = true }
  strokes = Strokes { segments, neighbors: found, tolerance }
  var outlines = Outlines.new(strokes.neighbors)
  var fates = decide(strokes, outlines, edit was_cut_off)
  opened = opened_knots(strokes, outlines, fates)
  if not opened.is_empty() {
    for position in opened { outlines.keep_whole(position) }
    fates = decide(strokes, outlines, edit was_cut_off)
  }

  var sifted = Sifted { kept: [], discards: [], sides: [], was_cut_off }
  sifted.kept.reserve_exact(fates.count(fate => fate is :kept | :side))
  for position, segment in segments {
    match fates[position] {
      :kept => sifted.kept.push(segment)
      :side => {
        sifted.sides.push(sifted.kept.size)
        sifted.kept.push(segment)
      }
      :zero_length => sifted.discards.push(Discard { scrap: u32(position), why: :zero_length })
      :copy_of(original) =>
        sifted.discards.push(Discard { scrap: u32(position), why: :double_of(original) })
    }
  }

  sifted
}

// A side is kept too.
type Fate = kept | side | zero_length | copy_of(position: u32)

// A segment is only compared with those that were kept, so a row of strokes that each drift a
// little from the last can't all vanish.
fn decide(strokes: Strokes, outlines: Outlines, edit was_cut_off: Bool) -> List<Fate> {
  segments = strokes.segments
  var fates = parallel.filled_by(segments.size, position => plain_fate(strokes, outlines, position))
  doubtful = doubtful_positions(strokes, fates)
  var kept = KeptStrokes.new(segments, doubtful.size, strokes.tolerance)
  var walks = Walks.new(), twins = List<End>()
  for index, position in doubtful {
    if doubtful.get(index + look_ahead) is some(coming) { kept.prefetch(segments[coming]) }
    end = u32(2 * position)
    kept.find_twins(end, edit twins)
    twins.retain(twin => {
      is_side = are_both_cut(strokes, outlines, edit walks, end, twin)
      if is_side { (fates[position], fates[segment_of(twin)]) = (:side, :side) }
      not is_side
    })

    if original_among(strokes, end, twins) is some(original) {
      fates[position] = :copy_of(u32(segment_of(original)))
    } else {
      kept.add(position)
    }
  }

  if walks.was_cut_off() { was_cut_off = true }
  walks.each_side(position => {
    fates[if fates[position] is :copy_of(original) { Int(original) } else { position }] = :side
  })

  fates
}

// The rule for twins, with `a` and `b` as their matching ends.
fn are_both_cut(strokes: Strokes, outlines: Outlines, edit walks: Walks, a: End, b: End) -> Bool {
  if misfit(strokes.segments, a, b) == 0 { return false }
  is_one_outline = outlines.are_one(segment_of(a), segment_of(b))
  walks.find_sides(strokes, a, b, is_one_outline)
    or (is_one_outline and outlines.closure(segment_of(a)) == :ring)
}

// Settles the usual kind of double, which can be done on all cores: two segments that have no other
// twin, and plainly aren't sides. The rest are kept for now.
fn plain_fate(strokes: Strokes, outlines: Outlines, position: Int) -> Fate {
  if strokes.segments[position].from == strokes.segments[position].to { return :zero_length }
  end = u32(2 * position)
  near = strokes.neighbors[end]
  twin = near.farthest_twin else return :kept
  if twin > end or near.twin_count > 1 or strokes.neighbors[twin].twin_count != 1 { return :kept }
  other = segment_of(twin)
  is_copy = if outlines.are_one(position, other) {
    near.is_repeat
  } else {
    (outlines.is_shadowed(position) and outlines.is_shadowed(other))
      or strokes.are_plainly_copies(end, twin)
  }

  if is_copy { :copy_of(u32(other)) } else { :kept }
}

// The segments that may have twins, apart from the pairs that `plain_fate` settled.
fn doubtful_positions(strokes: Strokes, fates: [Fate]) -> List<Int> {
  var doubtful = List<Int>()
  for position, fate in fates {
    near = strokes.neighbors[2 * position]
    is_doubtful = near.is_crowded
      or (near.farthest_twin is some(twin) and fate == :kept and fates[segment_of(twin)] == :kept)
    if is_doubtful { doubtful.push(position) }
  }

  doubtful
}

// A copy is named after the earliest twin. But if that's one of two sides, it goes with the nearer.
fn original_among(strokes: Strokes, end: End, twins: [End]) -> End? {
  first = try twins.min()
  twins.min_by(twin => {
    is_other_stroke = not are_twins(strokes.segments, twin, first, strokes.tolerance)
    (is_other_stroke, misfit(strokes.segments, end, twin), twin)
  })
}

// A knot may really have a copy in it, so at first it's sifted like anything else. If that leaves
// it open, what was dropped belonged to it after all. Returns the position of a piece of each of
// those.
fn opened_knots(strokes: Strokes, outlines: Outlines, fates: [Fate]) -> List<Int> {
  var sifted = Set<Int>()
  for position, fate in fates {
    if fate is :copy_of(_)
        and outlines.closure(position) == :knot
        and not strokes.neighbors[2 * position].is_repeat {
      sifted.add(outlines.first(position))
    }
  }

  if sifted.is_empty() { return [] }
  var positions = List<Int>(), sides = List<Int>(), opened = List<Int>()
  for position, fate in fates {
    if fate is :copy_of(_) or not sifted.has(outlines.first(position)) { continue }
    if fate == :side { sides.push(positions.size) }
    positions.push(position)
  }

  pieces = positions.map(position => strokes.segments[position])
  for end, partner in joins.join(pieces, strokes.tolerance, sides) {
    if partner is none { opened.push(positions[segment_of(u32(end))]) }
  }

  opened
}

// A hash table of segments, keyed by the sum of the hashes of both ends' cells. A sum ignores the
// direction, and doesn't put all the spokes of a wheel in one bucket.
type KeptStrokes {
  tolerance: Tolerance,
  segments: [Segment],
  // Each bucket is a linked list. A link is a position in `segments` plus one, or 0 at the end.
  heads: List<u32>,
  links: List<u32>,
}

fn KeptStrokes.new(segments: [Segment], capacity: Size, tolerance: Tolerance) -> KeptStrokes {
  KeptStrokes {
    tolerance,
    segments,
    heads: List.filled(4 * capacity, u32(0)),
    links: List.filled(segments.size, u32(0)),
  }
}

// The cells follow the slack, so that tiny scraps don't crowd into one. They're twice the usual
// size because a search tries every pair of cells.
fn cells_for(slack: Size) -> Cells { Cells.for_radius(2 * slack) }

fn KeptStrokes.add(edit self, position: Int) {
  segment = @segments[position]
  cells = cells_for(segment.slack(@tolerance))
  home = bucket(cells.hash(segment.from) +% cells.hash(segment.to), @heads.size)
  @links[position] = @heads[home]
  @heads[home] = u32(position + 1)
}

fn KeptStrokes.prefetch(self, segment: Segment) {
  @each_bucket(segment, home => @heads.prefetch(home))
}

// Lists the matching end of each kept segment that runs along this one.
fn KeptStrokes.find_twins(self, end: End, edit twins: List<End>) {
  twins.clear()
  @each_bucket(@segments[segment_of(end)], home => {
    var link = @heads[home]
    while link != 0 {
      from = 2 * (link - 1)
      for other in [from, opposite(from)] {
        if are_twins(@segments, end, other, @tolerance) { twins.push(other) }
      }

      link = @links[link - 1]
    }
  })
}

// Passes on each bucket that could hold an original of this segment.
inline fn KeptStrokes.each_bucket(self, segment: Segment, visit: fn(Int)) {
  radius = segment.slack(@tolerance)

  // The original is from half to twice as long, so it may be filed under cells of another size.
  half_length = segment.length() / 2
  finest = cells_for(min(@tolerance, half_length / 2))
  coarsest = cells_for(min(@tolerance, half_length * 2))
  for shift in finest.shift..=coarsest.shift {
    cells = Cells { shift }
    cells.each_near(segment.from, radius, from_hash => {
      cells.each_near(
        segment.to,
        radius,
        to_hash => visit(bucket(from_hash +% to_hash, @heads.size)),
      )
    })
  }
}
