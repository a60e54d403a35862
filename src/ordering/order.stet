// Orders the cuts along the roll, with each one before any shape that it lies inside.
//
// No pair of shapes is ever compared. Each gets measures that can only grow from a shape to one
// around it, and they're sorted by those.
import parallel
import ../geometry/cover
import ../geometry/extents { Span }
import ../paths/cuts { MeasuredCut }
import ../sheet/sheet { Sheet }

// Where the cut at `index` belongs.
data Place { due: Int, y: Span, index: Int }

fn Place.key(self) -> (Int, Int, Int) { (@due, @y.low, @y.high) }

pub fn arrange(sheet: Sheet, take paths: List<MeasuredCut>) -> List<MeasuredCut> {
  var places = parallel.filled_by(paths.size, index => {
    Place { due: paths[index].extent.due(), y: paths[index].extent.y, index }
  })

  parallel.sort_by(edit places, place => place.key())
  for (start, end) in ties(places, place => place.key()) {
    settle_tie(sheet, paths, edit places[start..end])
  }

  places.map(place => paths[place.index].take_out())
}

// A shape can touch the one around it on all eight sides, as a star does a frame through its tips.
// Then the one that covers less goes first.
fn settle_tie(sheet: Sheet, paths: [MeasuredCut], edit tied: [Place]) {
  var scanned = parallel.map(tied, place => {
    measured = paths[place.index]
    length = cover.scanned_length(measured.cut.outline(sheet), place.y)
    ((length, measured.cut.is_closed, measured.rank), place)
  })

  scanned.sort_by(((key, _)) => key)
  for index, (_, place) in scanned { tied[index] = place }
  for (start, end) in ties(scanned, ((key, _)) => key.0) {
    sort_by_area(sheet, paths, edit tied[start..end])
  }
}

// This is slower than the scan lines, and is for shapes that only differ between them.
fn sort_by_area(sheet: Sheet, paths: [MeasuredCut], edit tied: [Place]) {
  outlines = parallel.map(tied, place => paths[place.index].cut.outline(sheet))
  if outlines[1..].all(outline => cover.are_one_outline(outlines[0], outline)) { return }
  var areas = parallel.filled_by(tied.size, n => (cover.doubled_area(outlines[n]), tied[n]))
  areas.sort_with((a, b) => a.0.is_below(b.0))
  for index, (_, place) in areas { tied[index] = place }
}

// Where each stretch of two or more items with the same key starts and ends.
pub fn ties<T: Any, K: Equal>(items: [T], key: fn(T) -> K) -> List<(Size, Size)> {
  var found = List<(Size, Size)>(), start = 0
  for end in 1..=items.size {
    if end < items.size and key(items[end]) == key(items[start]) { continue }
    if end - start > 1 { found.push((start, end)) }
    start = end
  }

  found
}
