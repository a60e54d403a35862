// Says which paths wait for which shapes, as a graph whose edges lead from earlier to later.
//
// Paths wait at gates, or a grid's every line would need an edge from each of its decals. The nodes
// are numbered in this order: the paths, each shape's finish, each shape's two gates, and any
// gates that are added later.
import graph { Graph }
import ../shapes/layout { Layout }

pub type Waits {
  pub readonly path_count: Size,
  shape_count: Size,
  pub readonly node_count: Size,
  pub readonly edges: List<(Int, Int)> = [],
}

// No path waits.
pub fn Waits.among(path_count: Size) -> Waits {
  Waits { path_count, shape_count: 0, node_count: path_count }
}

// All of a shape's paths wait for each shape inside it. But a path can't wait for one that it
// cuts itself, or lies inside. So for such a shape, only the paths that cut nothing inside wait.
pub fn Waits.new(layout: Layout) -> Waits {
  Layout { network, shapes, insides } = layout
  (path_count, shape_count) = (network.is_closed.size, shapes.size)
  var waits = Waits { path_count, shape_count, node_count: path_count + 3 * shape_count }
  for number, shape in shapes {
    for path in shape.paths { waits.add(path, waits.finish(number)) }
    if insides[number].is_empty() { continue }
    own = Set.of(shape.paths)
    var shared = Set<Size>()
    [common, private] = waits.gates(number)
    for inner in insides[number] {
      linked = (shapes[inner].paths + shapes[inner].captives).into_filtered(path => own.has(path))
      waits.add(waits.finish(inner), if linked.is_empty() { common } else { private })
      shared.extend(linked)
    }

    for path in shape.paths {
      waits.add(common, path)
      if not shared.has(path) { waits.add(private, path) }
    }
  }

  waits
}

pub fn Waits.add(edit self, earlier: Size, later: Size) { @edges.push((earlier, later)) }

// Returns a new node, which waits for all of these.
pub fn Waits.add_gate_after(edit self, earlier: [Size]) -> Size {
  for node in earlier { @add(node, @node_count) }
  @node_count += 1
  @node_count - 1
}

pub fn Waits.finish(self, shape: Size) -> Size { @path_count + shape }

// The gate for all its paths, and the one for those that cut nothing inside it.
pub fn Waits.gates(self, shape: Size) -> [Size; 2] {
  first = @path_count + @shape_count + 2 * shape
  [first, first + 1]
}

pub fn Waits.owner_of(self, gate: Size) -> Size { (gate - @path_count - @shape_count) / 2 }

// The same waits, with a new number for each path.
pub fn Waits.renumbered(take self, numbers: [Size]) -> Waits {
  for edit edge in @edges {
    if edge.0 < @path_count { edge.0 = numbers[edge.0] }
    if edge.1 < @path_count { edge.1 = numbers[edge.1] }
  }

  self
}

pub fn Waits.graph(self) -> Graph {
  Graph.from_edges(@node_count, @edges) else panic("the nodes are in range")
}

// Takes away the gates of some shapes. No other gate may have been added yet.
pub fn Waits.lift(edit self, is_lifted: fn(Size) -> Bool) {
  (paths, shapes) = (@path_count, @shape_count)
  @edges.retain(((from, _)) => from < paths + shapes or not is_lifted((from - paths - shapes) / 2))
}

// Each path goes as soon as its own turn has come and it has nothing to wait for.
pub fn Waits.order(self) -> List<Size> {
  later = @graph()
  var pending = List.filled(later.node_count, 0), ready = Heap<(Bool, Size)>(), order = List<Size>()
  for (_, to) in @edges { pending[to] += 1 }
  for node, count in pending {
    if count == 0 { ready.push((node < @path_count, node), (a, b) => a < b) }
  }

  while ready.pop((a, b) => a < b) is some((is_path, node)) {
    if is_path { order.push(node) }
    for next in later.successors(node) {
      pending[next] -= 1
      if pending[next] == 0 { ready.push((next < @path_count, next), (a, b) => a < b) }
    }
  }

  order
}
