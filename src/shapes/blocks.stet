// Groups the strands that lie on rings. Two are in one block if some ring has both, so a block is
// either a single ring, or rings that are connected in several places.
import ../geometry/ends { opposite, segment_of }
import ./network { Arm, Network }

// A node that the search is in. It came along `entry`, which was at `height` among the waiting
// strands. `low` is the least depth that anything past it leads back to.
data Visit { node: Size, entry: Arm?, height: Size, low: Int, next: Size }

// Returns the strands of each block in order, by Hopcroft and Tarjan's depth-first search.
pub fn find(network: Network) -> List<List<Size>> {
  (arms, starts) = arms_by_node(network)
  var blocks = List<List<Size>>(), waiting = List<Size>(), trail = List<Visit>()
  var depths = List<Int?>.filled(network.node_count, none)
  for root in 0..network.node_count {
    if depths[root] is not none { continue }
    depths[root] = 0
    trail.push(Visit { node: root, entry: none, height: 0, low: 0, next: starts[root] })
    while trail.last() is some(visit) {
      depth = trail.size - 1
      if visit.next == starts[visit.node + 1] {
        _ = trail.pop()
        if depth == 0 { continue }
        trail[depth - 1].low = min(trail[depth - 1].low, visit.low)
        if visit.low < depth - 1 { continue }
        block = waiting.split_off(visit.height)
        if block.size > 1 { blocks.push(block.sorted()) }
        continue
      }

      arm = arms[visit.next]
      (strand, far) = (segment_of(arm), network.node(opposite(arm)))
      trail[depth].next += 1
      if visit.entry == opposite(arm) { continue }
      match depths[far] {
        none => {
          depths[far] = depth + 1
          height = waiting.size
          trail.push(Visit { node: far, entry: arm, height, low: depth + 1, next: starts[far] })
          waiting.push(strand)
        }
        some(earlier) if earlier < depth => {
          trail[depth].low = min(visit.low, earlier)
          waiting.push(strand)
        }
        some(_) => if far == visit.node and arm % 2 == 0 { blocks.push([strand]) }
      }
    }
  }

  blocks
}

// Node n has the arms from starts[n] up to starts[n + 1].
fn arms_by_node(network: Network) -> (List<Arm>, List<Size>) {
  var arms = List.filled_by(2 * network.strands.size, arm => u32(arm))
  arms.sort_by_int(arm => network.node(arm))
  var starts = List<Size>.filled(network.node_count + 1, 0)
  for arm in arms { starts[network.node(arm) + 1] += 1 }
  for node in 1..starts.size { starts[node] += starts[node - 1] }
  (arms, starts)
}
