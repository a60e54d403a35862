// Chooses where a path starts, so that it finishes no figure before one inside it.
//
// It works from the end of the plan, as if it were mending the vinyl. A figure is open once a
// strand of its outline has been mended, and only then can anything inside it be.
import ./cuts { Cut }
import ./figures { Figure }
import ./network { Network }

// Move the first `skipped` scraps to the end, and then reverse the path or not.
pub data Start { skipped: Size = 0, is_reversed: Bool = false }

pub fn Start.applied_to(self, take cut: Cut) -> Cut {
  if @skipped > 0 { cut.rotate(@skipped) }
  if @is_reversed { cut.reverse() }
  cut
}

// A figure that has to wait for `outer`, which may be itself if it's a mesh.
pub data Hold { inner: Size, outer: Size }

pub type Vinyl {
  // For each strand, its figure, and whether it's one of that figure's closers.
  pub readonly figure_of: List<Size?>,
  is_closer: List<Bool>,
  // For each figure, those that it's listed in, whether it's a mesh and whether it's open.
  around: List<List<Size>>,
  is_mesh: List<Bool>,
  pub readonly is_open: List<Bool>,
}

// With everything cut.
pub fn Vinyl.new(figures: [Figure], insides: [List<Size>], network: Network) -> Vinyl {
  var vinyl = Vinyl {
    figure_of: List.filled(network.strands.size, none),
    is_closer: List.filled(network.strands.size, false),
    around: List.filled(figures.size, []),
    is_mesh: figures.map(figure => figure.form == :mesh),
    is_open: List.filled(figures.size, false),
  }

  for number, figure in figures {
    for strand in figure.strands { vinyl.figure_of[strand] = number }
    for strand in figure.closers { vinyl.is_closer[strand] = true }
    for inner in insides[number] { vinyl.around[inner].push(number) }
  }

  vinyl
}

// A start from which the path can be mended now. It keeps the one that it has if it can.
pub fn Vinyl.start_for(self, path: Size, network: Network) -> Start? {
  forward = network.strands_of(path)
  backward = forward.reversed()
  if @first_held(backward) is none { return Start {} }
  if not network.is_closed[path] {
    return if @first_held(forward) is none { Start { is_reversed: true } } else { none }
  }

  if @way_round(backward) is some(last) {
    next = backward[(last + backward.size - 1) % backward.size]
    return Start { skipped: network.strands[next].start }
  }

  Start { skipped: network.strands[forward[try @way_round(forward)]].start, is_reversed: true }
}

// The first position from which all of a loop can be mended. If a strand is held up, it would be
// from any start on the way to it too.
fn Vinyl.way_round(self, strands: [Size]) -> Size? {
  twice = strands + strands
  var start = 0
  while start < strands.size {
    start += 1 + (@first_held(twice[start..start + strands.size]) else return start)
  }

  none
}

fn Vinyl.first_held(self, strands: [Size]) -> Size? {
  var opened = Set<Size>()
  for position, strand in strands {
    if @try_to_mend(strand, edit opened) is not none { return position }
  }

  none
}

// What holds up the path's strands, from the start that it has.
pub fn Vinyl.holds_on(self, path: Size, network: Network) -> List<Hold> {
  var opened = Set<Size>(), holds = List<Hold>()
  for strand in network.strands_of(path).reversed() {
    if @try_to_mend(strand, edit opened) is some(hold) { holds.push(hold) }
  }

  holds
}

// `opened` has the figures that this try has opened so far.
fn Vinyl.try_to_mend(self, strand: Size, edit opened: Set<Size>) -> Hold? {
  inner = try @figure_of[strand]
  for outer in @around[inner].reversed() {
    if not @is_open[outer] and not opened.has(outer) { return Hold { inner, outer } }
  }

  if @is_open[inner] or opened.has(inner) { return none }
  if @is_closer[strand] {
    opened.add(inner)
  } else if @is_mesh[inner] {
    return Hold { inner, outer: inner }
  }

  none
}

// The figures whose opening may help this path.
pub fn Vinyl.shut_over(self, path: Size, network: Network) -> List<Size> {
  own = Set.of(network.strands_of(path).filter_map(strand => @figure_of[strand])).keys()
  (own + own.flat_map(figure => @around[figure])).filter(figure => not @is_open[figure])
}

// Returns the figures that it opens.
pub fn Vinyl.mend(edit self, path: Size, network: Network) -> List<Size> {
  var opened = List<Size>()
  for strand in network.strands_of(path) {
    if @is_closer[strand] and @figure_of[strand] is some(figure) and not @is_open[figure] {
      @open(figure)
      opened.push(figure)
    }
  }

  opened
}

pub fn Vinyl.open(edit self, figure: Size) { @is_open[figure] = true }
