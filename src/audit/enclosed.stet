// The part of the audit for the nearest order, in which no path may follow an outline that encloses
// it.
import ../geometry/ends { End }
import ../geometry/extents { Extent }
import ../geometry/geometry { Point, Segment }
import ../overtaking/contours { Contour }
import ../overtaking/late_paths { Inside, could_be_inside }
import ../paths/cuts { Cut }
import ../rules { entries_of }
import ../sheet/sheet { Sheet }

// Whether any path, apart from those that may wait, follows an outline that encloses it. Two with
// the same octagon are left to ties.stet.
pub fn any_is_late(cuts: [Cut], octagons: [Extent], may_wait: [Bool], sheet: Sheet) -> Bool {
  require octagons.size == cuts.size, may_wait.size == cuts.size
  claim result or every later in 0..cuts.size {
    every earlier in 0..later {
      if could_be_inside(octagons[later], octagons[earlier]) and not may_wait[later] {
        not rules.is_enclosed(cuts[later], cuts[earlier], sheet)
      }
    }
  }

  (is_inner, is_outline) = (may_wait.map(may => not may), cuts.map(cut => cut.size() > 1))
  not late_paths.find(Enclosed {}, cuts, octagons, is_inner, is_outline, sheet).is_empty()
}

data Enclosed {}

Enclosed is Inside {
  spec fn holds(self, inner: Cut, outer: Cut, sheet: Sheet) -> Bool {
    rules.is_enclosed(inner, outer, sheet)
  }

  fn may_hold(self, inner: Cut, outline: Contour, sheet: Sheet) -> Bool {
    is_enclosed(inner, outline, sheet)
  }
}

pub fn is_enclosed(cut: Cut, outline: Contour, sheet: Sheet) -> Bool {
  proved require outline.is_on(sheet)
  claim result
    or entries_of(cut).any(
      entry => rules.samples(entry, sheet)
        .any(point => rules.is_outside(point, outline.entries, sheet))
    )
    or not entries_of(cut).any(
      entry => rules.samples(entry, sheet)
        .any(point => rules.winding(point, outline.entries, sheet) != 0)
    )

  // This nearly always settles it, and saves listing the scraps.
  if outline.has_outside(sheet.point(cut.start()), sheet) { return false }
  var is_wound_around = false
  for entry in cut.entries() {
    for point in samples(entry, sheet) {
      if outline.has_outside(point, sheet) { return false }
      if outline.winding(point, sheet) != 0 { is_wound_around = true }
    }
  }

  is_wound_around
}

fn samples(entry: End, sheet: Sheet) -> [Point; 3] {
  claim result == rules.samples(entry, sheet)

  Segment { from, to, .. } = sheet.segment_from(entry)
  [from, Point { x: (from.x + to.x) / 2, y: (from.y + to.y) / 2 }, to]
}
