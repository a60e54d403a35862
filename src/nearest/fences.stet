// Has frames and meshes wait for the open paths inside them. Their rings needn't be whole paths.
//
// The paths are numbered in the usual order.
import graph
import ../geometry/extents { Extent }
import ../ordering/waits { Waits }
import ../paths/cuts { Cut }
import ../shapes/layout { Layout }
import ../shapes/probes
import ../shapes/sieve { Sieve }
import ../sheet/sheet { Sheet }

// A frame or a mesh, and the open paths inside it, in order.
pub type Fence { rails: List<Rail>, inside: List<Size> }

// One of its strands.
data Rail { path: Size, nodes: [Size; 2] }

// `numbers` has the position among the cuts of each of the layout's paths.
pub fn find(
  layout: Layout,
  numbers: [Size],
  cuts: [Cut],
  extents: [Extent],
  sheet: Sheet,
) -> List<Fence> {
  network = layout.network
  var open = Sieve.new(extents), fences = List<Fence>()
  for path, cut in cuts {
    if not cut.is_closed { open.add(path, extents[path]) }
  }

  for shape in layout.shapes {
    if shape.form == :gapped or (shape.form == :ring and shape.is_own_path) { continue }
    own = Set.of(shape.paths.map(path => numbers[path]))
    var inside =
      open.within(shape.extent, sheet.tiles.tolerance).into_filtered(path => not own.has(path))

    // Where a mesh's strands cross, it has no rooms, and its outline can be misjudged.
    if not inside.is_empty() and (shape.form == :ring or not shape.rooms.is_empty()) {
      inside = probes.paths_inside(inside, network.route(shape.outline, sheet), cuts, sheet)
    }

    if inside.is_empty() { continue }
    open.mark_listed(inside)
    inside.sort_by_int(path => path)
    rails = shape.strands.map(strand => Rail {
      path: numbers[network.strands[strand].path],
      nodes: network.strands[strand].nodes,
    })

    fences.push(Fence { rails, inside })
  }

  fences
}

// Has all its paths wait, but only for what precedes them. So they can't be held up for ever, and
// still close no ring too soon unless the usual order does.
pub fn Fence.hold_all_paths(self, edit waits: Waits) {
  // Gate n is passed once the paths inside it up to n are cut.
  var gates = List<Size>()
  for inner in @inside {
    gates.push(waits.add_gate_after(gates.last_items(1) + [inner]))
  }

  for Rail { path, .. } in @rails {
    if gates[..@inside.partition_point(inner => inner < path)].last() is some(gate) {
      waits.add(gate, path)
    }
  }
}

// Holds back just the path that would close a ring of a fence. Which one that is depends on what's
// been cut so far.
pub type Rings {
  // For each path, its rails' nodes, each with the gate that's passed once that fence is empty.
  rails: List<List<(Size, [Size; 2])>>,
  // The nodes that are linked by rails which have been cut.
  links: graph.UnionFind = graph.UnionFind.new(),
}

// With nothing cut. It adds the fences' gates to the waits.
pub fn Rings.new(fences: [Fence], edit waits: Waits) -> Rings {
  var rings = Rings { rails: List.filled(waits.path_count, []) }
  for fence in fences {
    gate = waits.add_gate_after(fence.inside)
    for Rail { path, nodes } in fence.rails { rings.rails[path].push((gate, nodes)) }
  }

  rings
}

pub fn Rings.mark_cut(edit self, path: Size) {
  for (_, [from, to]) in @rails[path] { _ = @links.union(from, to) }
}

// The gates of the fences in which cutting this path would close a ring. No ring is in two.
pub fn Rings.gates_for(edit self, path: Size) -> List<Size> {
  if @rails[path].is_empty() { return [] }
  var trial = graph.UnionFind.new(), numbers = Map<Size, Size>(), gates = List<Size>()
  for (gate, [from, to]) in @rails[path] {
    a = copy numbers.get_or_insert(@links.find(from), numbers.size)
    b = copy numbers.get_or_insert(@links.find(to), numbers.size)
    if trial.find(a) == trial.find(b) { gates.push(gate) } else { _ = trial.union(a, b) }
  }

  gates
}
