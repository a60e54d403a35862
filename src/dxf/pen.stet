// Collects a drawing's straight pieces. This is where they're rounded, and held to the limits.
import ../geometry { Point }
import ../records { Ends }
import ./repeats { Repeats }
import ./syntax { Problem, Refusal }
import ./vectors { Placement, Vector }

pub const max_pieces = 20_000_000

pub type Pen {
  limit: Size,
  pub readonly pieces: List<Ends> = [],
  // The line of each piece, and of those that are drawn next.
  pub readonly lines: List<Size> = [],
  pub line: Size = 0,
  at: Point = Point { x: 0, y: 0 },
  repeats: Repeats = Repeats.new(),
}

pub fn Pen.new(limit: Size) -> Pen { Pen { limit } }

pub fn Pen.refusal(self, problem: Problem) -> Refusal { Refusal { line: @line, problem } }

pub fn Pen.rounded(self, point: Vector) -> Point { point.rounded() else fail @refusal(:too_far) }

pub fn Pen.move_to(edit self, point: Vector) { @at = @rounded(point) }

// A piece starts at the very point where the last one ended.
pub fn Pen.draw_to(edit self, point: Vector) {
  to = @rounded(point)
  @add([@at.x, @at.y, to.x, to.y])
}

fn Pen.add(edit self, ends: Ends) {
  if @pieces.size == @limit { fail @refusal(:too_many) }
  @pieces.push(ends)
  @lines.push(@line)
  @at = Point { x: ends[2], y: ends[3] }
}

// Call one of these after each curve, with the position of its first piece. If it was drawn before,
// it gets the same pieces again. `could_be` is as for `Repeats.original_curve`.
pub fn Pen.end_curve(edit self, first: Size, could_be: fn([Ends]) -> Bool) {
  if @repeats.original_curve(@pieces, first, could_be) is some(original) {
    @redraw(first, original)
  }
}

// A side of a polyline has to keep its ends. If the earlier one's differ, this takes the side back,
// and returns how many pieces to draw it with. The planner then finds each one's twin.
pub fn Pen.end_side(edit self, first: Size, could_be: fn([Ends]) -> Bool) -> Size? {
  original = try @repeats.original_curve(@pieces, first, could_be)
  [x, y, _, _] = @pieces[first]
  if original[0][..2] == [x, y] and original[original.size - 1][2..] == [@at.x, @at.y] {
    @redraw(first, original)
    return none
  }

  @redraw(first, [])
  @at = Point { x, y }
  original.size
}

pub fn Pen.end_round(edit self, first: Size, frame: Placement) {
  if @repeats.original_round(@pieces, first, frame) is some(original) { @redraw(first, original) }
}

// Puts these in place of the pieces from `first` on.
fn Pen.redraw(edit self, first: Size, pieces: [Ends]) {
  @pieces.truncate(first)
  @lines.truncate(first)
  for ends in pieces { @add(ends) }
}

// Returns the pieces, and the line of each.
pub fn Pen.finish(take self) -> (List<Ends>, List<Size>) { (take @pieces, take @lines) }
