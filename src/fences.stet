// Finds an open path that's still uncut inside a figure, for a path that would close a ring of that
// figure. It's for frames and meshes, whose rings needn't be whole paths.
import graph
import random
import ./cuts { Cut }
import ./extents { Extent }
import ./figures { Figure }
import ./network { Network }
import ./probes
import ./sheet { Sheet }
import ./sieve { Sieve }

// A strand of a figure that has open paths inside it.
data Rail { figure: Size, nodes: [Size; 2] }

pub type Fences {
  // For each path, its rails, and whether it's been cut.
  rails: List<List<Rail>>,
  is_cut: List<Bool>,
  // The open paths inside each figure. They're shuffled, for the reason given in contents.stet.
  insides: List<List<Size>>,
  // The nodes that are linked by rails which have been cut.
  links: graph.UnionFind = graph.UnionFind.new(),
  keeps_usual_order: Bool = false,
}

// With nothing cut. The cuts are in the usual order, and `numbers` has the position there of each
// of the network's paths.
pub fn Fences.new(
  figures: [Figure],
  network: Network,
  numbers: [Size],
  cuts: [Cut],
  extents: [Extent],
  sheet: Sheet,
) -> Fences {
  var fences = Fences.without_figures(cuts.size), rng = random.new(0)
  var loose = Sieve.new(extents)
  for path, cut in cuts {
    if not cut.is_closed { loose.add(path, extents[path]) }
  }

  for figure in figures {
    if figure.form == :gapped or (figure.form == :ring and figure.is_own_path) { continue }
    own = Set.of(figure.paths.map(path => numbers[path]))
    var found =
      loose.within(figure.extent, sheet.tiles.tolerance).into_filtered(path => not own.has(path))

    // Where a mesh's strands cross, it has no rooms, and its outline can be misjudged.
    if not found.is_empty() and (figure.form == :ring or not figure.rooms.is_empty()) {
      found = probes.paths_inside(found, network.route(figure.outline, sheet), cuts, sheet)
    }

    if found.is_empty() { continue }
    loose.mark_listed(found)
    for strand in figure.strands {
      rail = Rail { figure: fences.insides.size, nodes: network.strands[strand].nodes }
      fences.rails[numbers[network.strands[strand].path]].push(rail)
    }

    rng.shuffle(edit found)
    fences.insides.push(found)
  }

  fences
}

pub fn Fences.without_figures(path_count: Size) -> Fences {
  Fences { rails: List.filled(path_count, []), is_cut: List.filled(path_count, false), insides: [] }
}

// Has all of a figure's paths wait, but only for what precedes them in the usual order. So they
// can't be held up for ever, and still finish no ring too soon unless that order does.
pub fn Fences.in_usual_order(take self) -> Fences {
  @keeps_usual_order = true
  self
}

pub fn Fences.mark_cut(edit self, path: Size) {
  @is_cut[path] = true
  for Rail { nodes: [a, b], .. } in @rails[path] { _ = @links.union(a, b) }
}

pub fn Fences.any_inside(edit self, path: Size) -> Size? {
  if @rails[path].is_empty() { return none }
  (figures, limit) = if @keeps_usual_order {
    (Set.of(@rails[path].map(rail => rail.figure)), path)
  } else {
    (@closed_by(path), @is_cut.size)
  }

  for figure in figures {
    edit inside = @insides[figure]
    while inside.last() is some(inner) and @is_cut[inner] { _ = inside.pop() }
    if inside.last_where(inner => inner < limit and not @is_cut[inner]) is some(inner) {
      return inner
    }
  }

  none
}

// The figures in which cutting this path would close a ring. No ring is in two.
fn Fences.closed_by(edit self, path: Size) -> Set<Size> {
  var trial = graph.UnionFind.new(), numbers = Map<Size, Size>(), closed = Set<Size>()
  for Rail { figure, nodes: [from, to] } in @rails[path] {
    a = copy numbers.get_or_insert(@links.find(from), numbers.size)
    b = copy numbers.get_or_insert(@links.find(to), numbers.size)
    if trial.find(a) == trial.find(b) { closed.add(figure) } else { _ = trial.union(a, b) }
  }

  closed
}
