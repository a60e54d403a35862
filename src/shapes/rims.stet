// Finds the ring that runs around the outside of a block.
//
// The strands are put in order around each node. Always taking the next one then leads around an
// area that they bound, and the outside is the largest of those.
part partings

import math { tau }
import parallel
import ../geometry/ends { End, opposite, segment_of }
import ../geometry/geometry { Point, Tolerance, distance }
import ../geometry/vectors { Vector }
import ../sheet/sheet { Sheet }
import ./network { Arm, Network }

pub data Rim {
  // The arm at which each of its strands is entered, in order.
  arms: List<Arm>,
  // Its strands, apart from any that jitter alone could have put outside another.
  clear: List<Size>,
  // Whether the block has other rings too, apart from slivers between strands that run together.
  is_mesh: Bool,
  // The strands around each area that a mesh encloses. It's empty if they cross.
  rooms: List<List<Size>> = [],
}

pub fn Rim.of(block: [Size], network: Network, sheet: Sheet) -> Rim {
  if block is [only] {
    return Rim { arms: [u32(2 * only)], clear: [only], is_mesh: false }
  }

  chart = Chart.new(block, network, sheet)
  ordered = parallel.map(chart.fans, fan => {
    var own = Blur {}
    (chart.counterclockwise(fan, edit own), own)
  })

  var next = List.filled(2 * block.size, u32(0)), blur = Blur {}
  for (around, own) in ordered {
    for n, arm in around { next[opposite(arm)] = around[(n + 1) % around.size] }
    blur.doubled.add_all(own.doubled)
    blur.shadowed.add_all(own.shadowed)
  }

  var walks = walks_along(next)

  // Only the walk around the outside is counterclockwise.
  outside = walks.find_max_by(walk => walk.sum(arm => chart.swept_from(arm)))
  walk = walks.swap_remove(outside else panic("a block has a ring"))
  is_mesh = chart.fans.size < chart.count_distinct(blur.doubled)

  // By Euler's formula, strands that cross make fewer areas.
  if not is_mesh or chart.fans.size + walks.size != block.size + 1 { walks.clear() }
  strands = walk.map(arm => segment_of(arm))
  clear = strands.filter(strand => not blur.doubled.has(strand) and not blur.shadowed.has(strand))
  Rim {
    arms: walk.map(arm => u32(2 * block[segment_of(arm)]) + arm % 2),
    clear: (if clear.is_empty() { strands } else { clear }).map(strand => block[strand]),
    is_mesh,
    rooms: walks.map(room => room.map(arm => block[segment_of(arm)])),
  }
}

// The strands that run along another all the way. One is doubled if the other has the same two
// nodes, and shadowed if that goes on past one.
data Blur { doubled: Set<Size> = Set(), shadowed: Set<Size> = Set() }

// A block's strands, with their arms numbered afresh.
type Chart {
  tolerance: Tolerance,
  // The arms at each node, and the position here of each arm's node.
  fans: List<List<End>>,
  fan_of: List<Size>,
  // Each strand's points, between one that stands for each of its nodes.
  routes: List<List<Point>>,
  // Twice the area that each strand sweeps out around the origin.
  swept: List<i128>,
}

fn Chart.new(block: [Size], network: Network, sheet: Sheet) -> Chart {
  arms = block.flat_map(strand => [u32(2 * strand), u32(2 * strand + 1)])
  by_node = List.filled_by(arms.size, n => u32(n)).group_by(n => network.node(arms[n]))
  fans = by_node.values()
  var fan_of = List<Size>.filled(arms.size, 0)
  for number, fan in fans {
    for arm in fan { fan_of[arm] = number }
  }

  centers = parallel.map(fans, fan => sheet.point(network.end(arms[fan[0]])))
  routes = parallel.filled_by(block.size, n => {
    [centers[fan_of[2 * n]]][..]
      + sheet.route(network.strands[block[n]].entries)
      + [centers[fan_of[2 * n + 1]]]
  })

  swept = parallel.map(routes, route => geometry.signed_area(route + [Point { x: 0, y: 0 }]))
  Chart { tolerance: sheet.tiles.tolerance, fans, fan_of, routes, swept }
}

fn Chart.swept_from(self, arm: End) -> i128 {
  if arm % 2 == 0 { @swept[segment_of(arm)] } else { -@swept[segment_of(arm)] }
}

// Counts the strands, taking those that run together as one.
fn Chart.count_distinct(self, doubled: Set<Size>) -> Size {
  var stretches = Set<(Size, Size)>()
  for n in doubled {
    (a, b) = (@fan_of[2 * n], @fan_of[2 * n + 1])
    stretches.add((min(a, b), max(a, b)))
  }

  @routes.size - doubled.size + stretches.size
}

// `next` has the arm that's taken after each.
fn walks_along(next: [End]) -> List<List<End>> {
  var is_walked = List.filled(next.size, false), walks = List<List<End>>()
  for start in 0..next.size {
    var walk = List<End>(), arm = u32(start)
    while not is_walked[arm] {
      is_walked[arm] = true
      walk.push(arm)
      arm = next[arm]
    }

    if not walk.is_empty() { walks.push(walk) }
  }

  walks
}

// Sorts a node's arms by the way that they leave it, and then mends the order of any that leave it
// side by side, as touching circles do.
fn Chart.counterclockwise(self, fan: [End], edit blur: Blur) -> List<End> {
  if fan.size == 2 { return fan.list() }
  headings = fan
    .map(arm => {
      way = @heading(arm)
      (way.y.atan2(way.x), arm)
    })
    .sorted()

  // The list starts after the widest gap, so that it doesn't divide such a pair.
  gaps = List.filled_by(fan.size, n => {
    headings[n].0 - if n == 0 { headings[fan.size - 1].0 - tau } else { headings[n - 1].0 }
  })

  var arms = headings.map(((_, arm)) => arm)
  arms.rotate_left(gaps.find_max_by(gap => gap) else panic("a node has arms"))
  for right in 1..arms.size {
    for slot in reverse 0..right {
      if not @goes_left_of(arms[slot], arms[slot + 1], edit blur) { break }
      arms.swap(slot, slot + 1)
    }
  }

  arms
}
