// A set of numbered octagons that finds those which fit in a given one.
import ./extents { Extent }

// It's a binary tree whose root is node 1, and whose leaves are in columns from left to right.
pub type Octagons {
  leaves: List<Size>,
  // Which octagon belongs at each leaf, from the first.
  numbers: List<Size>,
  // The overlap of all the octagons below each node.
  overlaps: List<Extent?>,
}

// An empty set, with a place for each of these.
pub fn Octagons.new(extents: [Extent]) -> Octagons {
  var numbers = List<Size>.filled_by(extents.size, number => number)
  numbers.sort_by_int(number => extents[number].x.low)
  column = 1 << (extents.size.bit_width() / 2)
  for start in 0..numbers.size by column {
    numbers[start..min(start + column, numbers.size)].sort_by_int(number => extents[number].y.low)
  }

  first_leaf = 1 << extents.size.bit_width()
  var leaves = List<Size>.filled(extents.size, 0)
  for place, number in numbers { leaves[number] = first_leaf + place }
  Octagons { leaves, numbers, overlaps: List.filled(2 * first_leaf, none) }
}

// Adds an octagon, or with none, removes it.
pub fn Octagons.put(edit self, number: Size, extent: Extent?) {
  var node = @leaves[number], overlap = extent
  while node > 0 and @overlaps[node] != overlap {
    @overlaps[node] = overlap
    if @overlaps[node ^ 1] is some(other) { overlap = other.overlap(overlap else other) }
    node /= 2
  }
}

pub fn Octagons.inside(self, outer: Extent, margin: Size) -> List<Size> {
  var found = List<Size>(), waiting: List<Size> = [1]
  first_leaf = @overlaps.size / 2
  while waiting.pop() is some(node) {
    if @overlaps[node] is not some(overlap) or not overlap.nearly_fits_in(outer, margin) {
      continue
    }

    if node >= first_leaf {
      found.push(@numbers[node - first_leaf])
    } else {
      waiting.extend([2 * node, 2 * node + 1])
    }
  }

  found
}
