// Collects a drawing's straight pieces. This is where they're rounded, and held to the limits.
import ../../geometry/geometry { Point }
import ../../geometry/vectors { Vector }
import ../../sheet/records { Ends }
import ./syntax { Problem, Refusal }

pub const max_pieces = 20_000_000

pub type Pen {
  limit: Size,
  pub readonly pieces: List<Ends> = [],
  // The line of each piece, and of those that are drawn next.
  pub readonly lines: List<Size> = [],
  pub line: Size = 0,
  at: Point = Point { x: 0, y: 0 },
}

pub fn Pen.new(limit: Size) -> Pen { Pen { limit } }

pub fn Pen.refusal(self, problem: Problem) -> Refusal { Refusal { line: @line, problem } }

pub fn Pen.rounded(self, point: Vector) -> Point { point.rounded() else fail @refusal(:too_far) }

pub fn Pen.move_to(edit self, point: Vector) { @at = @rounded(point) }

// A piece starts at the very point where the last one ended.
pub fn Pen.draw_to(edit self, point: Vector) {
  to = @rounded(point)
  @add([@at.x, @at.y, to.x, to.y])
}

pub fn Pen.add(edit self, ends: Ends) {
  if @pieces.size == @limit { fail @refusal(:too_many) }
  @pieces.push(ends)
  @lines.push(@line)
  @at = Point { x: ends[2], y: ends[3] }
}

// Removes the pieces from `first` on.
pub fn Pen.take_back(edit self, first: Size) {
  @pieces.truncate(first)
  @lines.truncate(first)
}

// Returns the pieces, and the line of each.
pub fn Pen.finish(take self) -> (List<Ends>, List<Size>) { (take @pieces, take @lines) }
