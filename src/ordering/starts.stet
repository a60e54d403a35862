// Chooses where a path starts, so that it finishes no shape before one inside it.
//
// It works from the end of the plan, as if it were mending the vinyl. A shape is open once a
// strand of its outline has been mended, and only then can anything inside it be. Within a mesh,
// each room is opened in the same way, and a wall between two is mended from one that's open.
import ../paths/cuts { Cut }
import ../shapes/network { Network }
import ../shapes/shapes { Shape }

// The rooms of a larger mesh are left out, since a path may be tried again as each one opens.
const max_rooms = 100

// Move the first `skipped` scraps to the end, and then reverse the path or not.
pub data Start { skipped: Size = 0, is_reversed: Bool = false }

pub fn Start.applied_to(self, take cut: Cut) -> Cut {
  if @skipped > 0 { cut.rotate(@skipped) }
  if @is_reversed { cut.reverse() }
  cut
}

// A shape that has to wait for `outer`, which may be itself if it's a mesh.
pub data Hold { inner: Size, outer: Size }

// A shape's number, or past those, a room's.
pub type Space = Size

pub type Vinyl {
  // For each strand, its shape, whether it's one of that shape's closers, and the rooms beside
  // it.
  shape_of: List<Size?>,
  is_closer: List<Bool>,
  rooms_at: List<List<Space>>,
  // For each shape, those that it's listed in, whether it's a mesh, and its rooms.
  around: List<List<Size>>,
  is_mesh: List<Bool>,
  pub readonly rooms_in: List<List<Space>>,
  // For each space, whether it's open, and if it's a room, the paths along its walls.
  pub readonly is_open: List<Bool>,
  pub readonly walls: List<List<Size>>,
}

// With everything cut.
pub fn Vinyl.new(shapes: [Shape], insides: [List<Size>], network: Network) -> Vinyl {
  var vinyl = Vinyl {
    shape_of: List.filled(network.strands.size, none),
    is_closer: List.filled(network.strands.size, false),
    rooms_at: List.filled(network.strands.size, []),
    around: List.filled(shapes.size, []),
    is_mesh: shapes.map(shape => shape.form == :mesh),
    rooms_in: List.filled(shapes.size, []),
    is_open: List.filled(shapes.size, false),
    walls: List.filled(shapes.size, []),
  }

  for number, shape in shapes {
    for strand in shape.strands { vinyl.shape_of[strand] = number }
    for strand in shape.closers { vinyl.is_closer[strand] = true }
    for inner in insides[number] { vinyl.around[inner].push(number) }
    if shape.rooms.size > max_rooms { continue }
    for room in shape.rooms {
      for strand in room { vinyl.rooms_at[strand].push(vinyl.is_open.size) }
      vinyl.rooms_in[number].push(vinyl.is_open.size)
      vinyl.is_open.push(false)
      vinyl.walls.push(Set.of(room.map(strand => network.strands[strand].path)).keys())
    }
  }

  vinyl
}

// A start from which the path can be mended now. It keeps the one that it has if it can.
pub fn Vinyl.start_for(self, path: Size, network: Network) -> Start? {
  forward = network.strands_of(path)
  backward = forward.reversed()
  if @first_held(backward) is none { return Start {} }
  if not network.is_closed[path] {
    return if @first_held(forward) is none { Start { is_reversed: true } } else { none }
  }

  if @way_round(backward) is some(last) {
    next = backward[(last + backward.size - 1) % backward.size]
    return Start { skipped: network.strands[next].start }
  }

  Start { skipped: network.strands[forward[try @way_round(forward)]].start, is_reversed: true }
}

// Whether the path can be mended now, if it has this start.
pub fn Vinyl.can_mend(self, path: Size, start: Start, network: Network) -> Bool {
  var strands = network.strands_of(path)
  strands.rotate_left(strands.count(strand => network.strands[strand].start < start.skipped))
  if not start.is_reversed { strands.reverse() }
  @first_held(strands) is none
}

// The first position from which all of a loop can be mended. If a strand is held up, it would be
// from any start on the way to it too.
fn Vinyl.way_round(self, strands: [Size]) -> Size? {
  twice = strands + strands
  var start = 0
  while start < strands.size {
    start += 1 + (@first_held(twice[start..start + strands.size]) else return start)
  }

  none
}

fn Vinyl.first_held(self, strands: [Size]) -> Size? {
  var opened = Set<Space>()
  for position, strand in strands {
    if @try_to_mend(strand, edit opened) is not none { return position }
  }

  none
}

// What holds up the path's strands, from the start that it has.
pub fn Vinyl.holds_on(self, path: Size, network: Network) -> List<Hold> {
  var opened = Set<Space>(), holds = List<Hold>()
  for strand in network.strands_of(path).reversed() {
    if @try_to_mend(strand, edit opened) is some(hold) { holds.push(hold) }
  }

  holds
}

// `opened` has the spaces that this try has opened so far.
fn Vinyl.try_to_mend(self, strand: Size, edit opened: Set<Space>) -> Hold? {
  inner = try @shape_of[strand]
  if @around[inner].last_where(outer => @is_shut(outer, opened)) is some(outer) {
    return Hold { inner, outer }
  }

  is_walled_in = (@is_mesh[inner] and not @is_closer[strand] and @is_shut(inner, opened))
    or (@rooms_at[strand] is [a, b] and @is_shut(a, opened) and @is_shut(b, opened))
  if is_walled_in { return Hold { inner, outer: inner } }
  if @is_closer[strand] { opened.add(inner) }
  opened.extend(@rooms_at[strand])
  none
}

fn Vinyl.is_shut(self, space: Space, opened: Set<Space>) -> Bool {
  not @is_open[space] and not opened.has(space)
}

// The spaces whose opening may help this path.
pub fn Vinyl.shut_over(self, path: Size, network: Network) -> List<Space> {
  own = Set.of(network.strands_of(path).filter_map(strand => @shape_of[strand])).keys()
  near = own + own.flat_map(shape => @around[shape]) + own.flat_map(shape => @rooms_in[shape])
  near.into_filtered(space => not @is_open[space])
}

// The spaces that mending this path would open.
pub fn Vinyl.opened_by(self, path: Size, network: Network) -> List<Space> {
  var opened = Set<Space>()
  for strand in network.strands_of(path) {
    if @is_closer[strand] and @shape_of[strand] is some(shape) { opened.add(shape) }
    opened.extend(@rooms_at[strand])
  }

  opened.keys().into_filtered(space => not @is_open[space])
}

pub fn Vinyl.open(edit self, space: Space) { @is_open[space] = true }
