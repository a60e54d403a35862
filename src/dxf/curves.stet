// Turns curves into straight pieces, at their final size.
import ./pen { Pen }
import ./vectors { Placement, Vector }

pub type Curve = line(Vector, Vector)

// The placement has to lead to nanometers.
pub fn Curve.draw(self, placement: Placement, edit pen: Pen) {
  match self {
    :line(from, to) => {
      pen.move_to(placement.point(from))
      pen.draw_to(placement.point(to))
    }
  }
}
