import graph
import ../geometry/extents { Extent }
import ../geometry/geometry { Point }
import ../testing/drawing { overshot_square, square }
import ../testing/traced { lines_of, network_of, sheet_with }
import ./network { Strand }

fn blocks_of(rows: [[Int; 4]]) -> List<List<Int>> {
  sheet = sheet_with(rows)
  network = network_of(sheet) else panic("it has a junction")
  find(network).map(block => lines_of(block, network, sheet)).sorted()
}

test "a frame whose sides run on is one block, without its stubs" {
  expect blocks_of(overshot_square(0, 0, 100)) == [[2, 5, 8, 11]]
}

test "shapes that share a corner or a slit are apart, but a second link makes them one" {
  rows = square(0, 0, 100) + square(100, 100, 50) + square(20, 20, 50) + [[0, 0, 20, 20]]
  expect blocks_of(rows) == [[1, 2, 3, 4], [5, 6, 7, 8], [9, 10, 11, 12]]
  expect blocks_of(rows + [[100, 0, 70, 20]]) == [[1, 2, 3, 4, 9, 10, 11, 12, 13, 14], [5, 6, 7, 8]]
}

type Node = Int where 0 <= it < 6

// Whether these links make one ring: they're connected, and two ends meet at each of their nodes.
fn is_ring(links: [(Node, Node)]) -> Bool {
  var sets = graph.UnionFind.new()
  for (a, b) in links { _ = sets.union(a, b) }
  (ends, labels) = (links.flat_map(((a, b)) => [a, b]), sets.labels(6))
  ends.all(end => ends.count(other => other == end) == 2 and labels[end] == labels[ends[0]])
}

test "two strands are in one block just if some ring has both" (given: List<(Node, Node)>) {
  links = given.first_items(8)
  extent = Extent.of(Point { x: 0, y: 0 })
  strands = links.map(((a, b)) => Strand { path: 0, start: 0, entries: [], extent, nodes: [a, b] })
  var expected = List.filled(links.size, Set<Int>())
  for subset in 1..1 << links.size {
    members = List.filled_by(links.size, n => n).filter(n => (subset >> n) & 1 == 1)
    if not is_ring(members.map(n => links[n])) { continue }
    for n in members { expected[n].extend(members) }
  }

  found = find(Network { strands, bounds: [], is_closed: [], node_count: 6 })
  for n, others in expected {
    expect found.filter(block => block.has(n)).flatten() == others.keys().sorted()
  }
}
