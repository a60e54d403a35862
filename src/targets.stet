// A set of numbered points that finds the nearest one to any place.
import ./geometry { Point, squared_distance }

// It's a binary tree whose root is node 1. Each node halves its points across their longer side.
pub type Targets {
  points: [Point],
  // Each point's node.
  leaves: List<Size>,
  // What's in the set below each node.
  patches: List<Patch?>,
}

// The box around some points, and the lowest of their numbers.
data Patch { low: Point, high: Point, first: Size }

fn Patch.of(point: Point, number: Size) -> Patch {
  Patch { low: point, high: point, first: number }
}

fn Patch.merged(self, other: Patch) -> Patch {
  Patch {
    low: Point { x: min(@low.x, other.low.x), y: min(@low.y, other.low.y) },
    high: Point { x: max(@high.x, other.high.x), y: max(@high.y, other.high.y) },
    first: min(@first, other.first),
  }
}

// A squared distance, and then a number. The lower score wins.
type Score = (i128, Size)

// None of its points scores lower.
fn Patch.best_score(self, from: Point) -> Score {
  edge = Point { x: min(max(from.x, @low.x), @high.x), y: min(max(from.y, @low.y), @high.y) }
  (squared_distance(from, edge), @first)
}

// An empty set, with a place for each of these.
pub fn Targets.new(points: [Point]) -> Targets {
  var leaves = List<Size>.filled(points.size, 0)
  var patches = List.filled_by(points.size, number => Patch.of(points[number], number))
  if not patches.is_empty() { place_below(1, edit patches, edit leaves) }
  Targets { points, leaves, patches: List.filled(2 << points.size.bit_width(), none) }
}

// Each of the patches is one point.
fn place_below(node: Size, edit patches: [Patch], edit leaves: [Size]) {
  if patches is [only] {
    leaves[only.first] = node
    return
  }

  var whole = patches[0]
  for patch in patches { whole = whole.merged(patch) }
  is_wide = whole.high.x - whole.low.x > whole.high.y - whole.low.y
  patches.sort_by_int(patch => if is_wide { patch.low.x } else { patch.low.y })
  half = patches.size / 2
  place_below(2 * node, edit patches[..half], edit leaves)
  place_below(2 * node + 1, edit patches[half..], edit leaves)
}

pub fn Targets.add(edit self, number: Size) { @put(number, Patch.of(@points[number], number)) }

// Removes the nearest point, and returns its number. A tie goes to the lower number.
pub fn Targets.take_nearest(edit self, from: Point) -> Size? {
  root = try @patches[1]
  (_, number) = @search(1, from, (i128.max_value(), root.first))
  @put(number, none)
  number
}

fn Targets.put(edit self, number: Size, own: Patch?) {
  var node = @leaves[number], patch = own
  while node > 0 and @patches[node] != patch {
    @patches[node] = patch
    if @patches[node ^ 1] is some(other) { patch = other.merged(patch else other) }
    node /= 2
  }
}

// Returns the lowest score below a node, or `best` if that's lower.
fn Targets.search(self, node: Size, from: Point, best: Score) -> Score {
  patch = @patches[node] else return best
  score = patch.best_score(from)
  if score >= best { return best }
  if patch.low == patch.high { return score }

  // Trying the nearer half first usually rules out the other.
  is_second_nearer = @patches[2 * node] is some(first)
    and @patches[2 * node + 1] is some(second)
    and second.best_score(from) < first.best_score(from)
  nearer = 2 * node + Int(is_second_nearer)
  @search(nearer ^ 1, from, @search(nearer, from, best))
}
