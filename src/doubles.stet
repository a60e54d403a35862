// Drops the segments that have no length, and those that repeat an earlier one.
import ./cells { Cells, bucket }
import ./geometry { Segment, Tolerance, is_within }

// How many segments ahead to start loading buckets, which are nearly always cache misses.
const look_ahead = 8

pub data Discard { line: Int, reason: Reason }

pub type Reason = zero_length | double_of(line: Int) | speck

// Both lists are in the order of the input.
pub data Sifted { kept: List<Segment>, discards: List<Discard> }

// A segment is only compared with those that were kept, so a row of strokes that each drift a
// little from the last can't all vanish.
pub fn sift(segments: [Segment], tolerance: Tolerance) -> Sifted {
  var kept = KeptStrokes.new(segments.size, tolerance), discards = List<Discard>()
  for position, segment in segments {
    if segments.get(position + look_ahead) is some(coming) { kept.prefetch(coming) }
    if segment.from == segment.to {
      discards.push(Discard { line: segment.line, reason: :zero_length })
    } else if kept.first_doubled_by(segment) is some(index) {
      discards.push(Discard { line: segment.line, reason: :double_of(kept.segments[index].line) })
    } else {
      kept.add(segment)
    }
  }

  Sifted { kept: take kept.segments, discards }
}

// How far the ends of a copy may be from this segment's. It's at most half the length, or else the
// tiny scraps of a smooth curve would each pass for a copy of the one before.
fn slack(segment: Segment, tolerance: Tolerance) -> Size { min(tolerance, segment.length() / 2) }

fn ends_match(a: Segment, b: Segment, limit: Size) -> Bool {
  (is_within(a.from, b.from, limit) and is_within(a.to, b.to, limit))
    or (is_within(a.from, b.to, limit) and is_within(a.to, b.from, limit))
}

// A hash table of segments, keyed by the sum of the hashes of both ends' cells. A sum ignores the
// direction, and doesn't put all the spokes of a wheel in one bucket.
type KeptStrokes {
  tolerance: Tolerance,
  segments: List<Segment>,
  // Each bucket is a linked list. A link is a position in `segments` plus one, or 0 at the end.
  heads: List<u32>,
  links: List<u32>,
}

fn KeptStrokes.new(capacity: Size, tolerance: Tolerance) -> KeptStrokes {
  KeptStrokes { tolerance, segments: [], heads: List.filled(4 * capacity, u32(0)), links: [] }
}

// The cells follow the slack, so that tiny scraps don't crowd into one. They're twice the usual
// size because a search tries every pair of cells.
fn cells_for(slack: Size) -> Cells { Cells.for_radius(2 * slack) }

fn KeptStrokes.add(edit self, segment: Segment) {
  cells = cells_for(slack(segment, @tolerance))
  home = bucket(cells.hash(segment.from) +% cells.hash(segment.to), @heads.size)
  @segments.push(segment)
  @links.push(@heads[home])
  @heads[home] = u32(@segments.size)
}

fn KeptStrokes.prefetch(self, segment: Segment) {
  @each_bucket(segment, home => @heads.prefetch(home))
}

// Returns the position of the earliest kept segment that matches this one within the slack of both.
fn KeptStrokes.first_doubled_by(self, segment: Segment) -> Int? {
  own_slack = slack(segment, @tolerance)
  var first = @segments.size
  @each_bucket(segment, home => {
    var link = @heads[home]
    while link != 0 {
      index = Int(link) - 1
      other = @segments[index]
      if ends_match(segment, other, own_slack)
          and ends_match(segment, other, slack(other, @tolerance)) {
        first = min(first, index)
      }

      link = @links[index]
    }
  })

  if first < @segments.size { first } else { none }
}

// Passes on each bucket that could hold an original of this segment.
inline fn KeptStrokes.each_bucket(self, segment: Segment, visit: fn(Int)) {
  radius = slack(segment, @tolerance)

  // The original is from half to twice as long, so it may be filed under cells of another size.
  half_length = segment.length() / 2
  finest = cells_for(min(@tolerance, half_length / 2))
  coarsest = cells_for(min(@tolerance, half_length * 2))
  for shift in finest.shift..=coarsest.shift {
    cells = Cells { shift }
    cells.each_near(segment.from, radius, from_hash => {
      cells.each_near(
        segment.to,
        radius,
        to_hash => visit(bucket(from_hash +% to_hash, @heads.size)),
      )
    })
  }
}
