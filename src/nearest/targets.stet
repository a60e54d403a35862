// A set of numbered points that finds the nearest one to any place.
import ../geometry/geometry { Point, squared_distance }

// It's a binary tree whose root is node 1. Each node halves its points across their longer side.
pub type Targets {
  points: [Point],
  // Each point's node.
  leaves: List<Size>,
  // What's in the set below each node.
  patches: List<Patch?>,
}

// The box around some points, and the lowest of their numbers.
data Patch { low: Point, high: Point, first: Size }

fn Patch.of(point: Point, number: Size) -> Patch {
  Patch { low: point, high: point, first: number }
}

fn Patch.merged(self, other: Patch) -> Patch {
  Patch {
    low: Point { x: min(@low.x, other.low.x), y: min(@low.y, other.low.y) },
    high: Point { x: max(@high.x, other.high.x), y: max(@high.y, other.high.y) },
    first: min(@first, other.first),
  }
}

// A squared distance, and then a number. The lower score wins.
type Score = (i128, Size)

const no_score: Score = (i128.max_value(), 0)

// An empty set, with a place for each of these.
pub fn Targets.new(points: [Point]) -> Targets {
  var leaves = List<Size>.filled(points.size, 0)
  var patches = List.filled_by(points.size, number => Patch.of(points[number], number))
  if not patches.is_empty() { place_below(1, edit patches, edit leaves) }
  Targets { points, leaves, patches: List.filled(2 << points.size.bit_width(), none) }
}

// Each of the patches is one point.
fn place_below(node: Size, edit patches: [Patch], edit leaves: [Size]) {
  if patches is [only] {
    leaves[only.first] = node
    return
  }

  var whole = patches[0]
  for patch in patches { whole = whole.merged(patch) }
  is_wide = whole.high.x - whole.low.x > whole.high.y - whole.low.y
  patches.sort_by_int(patch => if is_wide { patch.low.x } else { patch.low.y })
  half = patches.size / 2
  place_below(2 * node, edit patches[..half], edit leaves)
  place_below(2 * node + 1, edit patches[half..], edit leaves)
}

pub fn Targets.add(edit self, number: Size) { @put(number, Patch.of(@points[number], number)) }

// Removes the nearest point, and returns its number. A tie goes to the lower number.
pub fn Targets.take_nearest(edit self, from: Point) -> Size? {
  if @patches[1] is none { return none }
  (_, number) = @search(1, @bound_of(1, from), from, no_score)
  @put(number, none)
  number
}

fn Targets.put(edit self, number: Size, own: Patch?) {
  var node = @leaves[number], patch = own
  while node > 0 and @patches[node] != patch {
    @patches[node] = patch
    if @patches[node ^ 1] is some(other) { patch = other.merged(patch else other) }
    node /= 2
  }
}

// Returns the lowest score below a node, or `best` if that's lower. `bound` is the node's own.
fn Targets.search(self, node: Size, bound: Score, from: Point, best: Score) -> Score {
  if bound >= best { return best }
  if @patches[node] is some(patch) and patch.low == patch.high { return bound }

  // Trying the nearer half first usually rules out the other.
  (first, second) = (@bound_of(2 * node, from), @bound_of(2 * node + 1, from))
  nearer = 2 * node + Int(second < first)
  @search(nearer ^ 1, max(first, second), from, @search(nearer, min(first, second), from, best))
}

// No point below the node scores lower.
fn Targets.bound_of(self, node: Size, from: Point) -> Score {
  Patch { low, high, first } = @patches[node] else return no_score
  edge = Point { x: min(max(from.x, low.x), high.x), y: min(max(from.y, low.y), high.y) }
  (squared_distance(from, edge), first)
}
