// A set of numbered octagons that finds those which fit in a given one.
import ./extents { Extent }

// It's a binary tree whose root is node 1, and whose leaves are in columns from left to right.
pub type Octagons {
  leaves: List<Size>,
  // Which octagon belongs at each leaf, from the first.
  numbers: List<Size>,
  // The overlap of all the octagons below each node.
  overlaps: List<Extent?>,
}

// An empty set, with a place for each of these.
pub fn Octagons.new(extents: [Extent]) -> Octagons {
  var numbers = List<Size>.filled_by(extents.size, number => number)
  numbers.sort_by_int(number => extents[number].x.low)
  column = 1 << (extents.size.bit_width() / 2)
  for start in 0..numbers.size by column {
    numbers[start..min(start + column, numbers.size)].sort_by_int(number => extents[number].y.low)
  }

  first_leaf = 1 << extents.size.bit_width()
  var leaves = List<Size>.filled(extents.size, 0)
  for place, number in numbers { leaves[number] = first_leaf + place }
  Octagons { leaves, numbers, overlaps: List.filled(2 * first_leaf, none) }
}

// Adds an octagon, or with none, removes it.
pub fn Octagons.put(edit self, number: Size, extent: Extent?) {
  var node = @leaves[number], overlap = extent
  while node > 0 and @overlaps[node] != overlap {
    @overlaps[node] = overlap
    if @overlaps[node ^ 1] is some(other) { overlap = other.overlap(overlap else other) }
    node /= 2
  }
}

pub fn Octagons.inside(self, outer: Extent, margin: Size) -> List<Size> {
  var query = Query.new(outer, margin)
  @go_on(edit query, @numbers.size)
}

// A search for the octagons that fit in one, which can be stopped and taken up again. Each bit of
// `flips` says which child is tried first at one depth.
pub type Query { outer: Extent, margin: Size, flips: u64, waiting: List<Size> = [1] }

pub fn Query.new(outer: Extent, margin: Size, flips: u64 = 0) -> Query {
  Query { outer, margin, flips }
}

pub fn Query.is_over(self) -> Bool { @waiting.is_empty() }

// Returns up to `limit` more.
pub fn Octagons.go_on(self, edit query: Query, limit: Size) -> List<Size> {
  var found = List<Size>()
  first_leaf = @overlaps.size / 2
  while found.size < limit and query.waiting.pop() is some(node) {
    if @overlaps[node] is not some(overlap)
        or not overlap.nearly_fits_in(query.outer, query.margin) {
      continue
    }

    if node >= first_leaf {
      found.push(@numbers[node - first_leaf])
    } else {
      child = 2 * node + Int((query.flips >> node.bit_width()) & 1)
      query.waiting.extend([child, child ^ 1])
    }
  }

  found
}
