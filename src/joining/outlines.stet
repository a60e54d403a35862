// Groups segments into outlines whose pieces meet exactly. Exact copies don't count as pieces.
import graph
import ../geometry/ends { segment_of }
import ./neighbors { Neighbors }

// In a ring, two pieces meet at every corner. A knot is closed too, but has corners where four or
// more meet. It either touches itself, or has a copy that shares some of its corners.
pub type Closure = ring | knot | open

// An outline is shadowed if every piece has a twin, and no near miss leads on to anything else.
data Outline { closure: Closure = :ring, is_shadowed: Bool = true }

pub type Outlines {
  // For each segment, the position of the first one in its outline.
  firsts: List<Size>,
  // An outline is at the position of its first segment.
  outlines: List<Outline>,
}

pub fn Outlines.new(neighbors: [Neighbors]) -> Outlines {
  var sets = graph.UnionFind.new(), degrees = List.filled(neighbors.size, u32(0))
  for end, near in neighbors {
    if not near.is_repeat { degrees[near.corner] += 1 }
    if near.corner != end {
      _ = sets.union(segment_of(u32(end)), segment_of(near.corner))
    }
  }

  firsts = sets.labels(neighbors.size / 2)
  var outlines = List.filled(firsts.size, Outline {})
  for end, near in neighbors {
    edit outline = outlines[firsts[segment_of(u32(end))]]
    is_odd = degrees[end] % 2 == 1
    if is_odd { outline.closure = :open }
    if degrees[end] > 2 and outline.closure == :ring { outline.closure = :knot }
    if near.twin_count == 0 or (is_odd and near.next is not none) { outline.is_shadowed = false }
  }

  Outlines { firsts, outlines }
}

// The position of the first segment in this one's outline.
pub fn Outlines.first(self, position: Int) -> Size { @firsts[position] }

pub fn Outlines.are_one(self, a: Int, b: Int) -> Bool { @firsts[a] == @firsts[b] }

pub fn Outlines.closure(self, position: Int) -> Closure { @outlines[@firsts[position]].closure }

pub fn Outlines.is_shadowed(self, position: Int) -> Bool {
  @outlines[@firsts[position]].is_shadowed
}

// Treats this segment's knot as a ring, once it's known that all its pieces belong to it.
pub fn Outlines.keep_whole(edit self, position: Int) {
  @outlines[@firsts[position]].closure = :ring
}
