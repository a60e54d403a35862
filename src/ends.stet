// Numbers the ends of a list of segments: segment n has ends 2n (`from`) and 2n + 1 (`to`).
import ./geometry { Point, Segment }

pub type End = u32

pub fn segment_of(end: End) -> Int { Int(end / 2) }

// The other end of the same segment.
pub fn opposite(end: End) -> End { end ^ 1 }

pub fn point_of(segments: [Segment], end: End) -> Point {
  segment = segments[segment_of(end)]
  if end % 2 == 0 { segment.from } else { segment.to }
}
