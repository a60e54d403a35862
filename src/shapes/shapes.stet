// Finds the shapes that were drawn, whichever paths they fall in.
import parallel
import ../geometry/extents { Extent }
import ../geometry/geometry { signed_area }
import ../ordering/order
import ../sheet/sheet { Sheet }
import ./blocks
import ./network { Arm, Network, is_sliver }
import ./rims { Rim }

pub type Form =
  | ring
  // Rings that are connected in several places, like a grid's boxes.
  | mesh
  // What's left of an open path without its rings. It may be an outline with a gap.
  | gapped

// No strand is in two shapes.
pub data Shape {
  form: Form,
  strands: List<Size>,
  // The arm at which each strand around its outside is entered, in order.
  outline: List<Arm>,
  // The strands that are clearly on its outline, one of which has to finish it.
  closers: List<Size>,
  // As in `Rim`.
  rooms: List<List<Size>> = [],
  extent: Extent,
  // The paths that cut it, in order.
  paths: List<Size>,
  // Whether it's all of one closed path.
  is_own_path: Bool,
  // The paths that lie inside it, but cut a mesh around it. `enclosures.find_captives` fills it in.
  captives: List<Size> = [],
}

// Each comes before any that it lies inside.
pub fn find(network: Network, sheet: Sheet) -> List<Shape> {
  var found = parallel.map(blocks.find(network), block => {
    Rim { arms, clear, is_mesh, rooms } = Rim.of(block, network, sheet)
    Shape { ..Shape.new(if is_mesh { :mesh } else { :ring }, block, arms, clear, network), rooms }
  })

  found.retain(shape => not shape.is_stray(network, sheet))
  var is_on_ring = List.filled(network.strands.size, false)
  for shape in found {
    for strand in shape.strands { is_on_ring[strand] = true }
  }

  for path, is_closed in network.is_closed {
    if is_closed { continue }
    rest = network.strands_of(path).into_filtered(strand => not is_on_ring[strand])
    if rest.sum(strand => network.strands[strand].entries.size) > 1 {
      found.push(Shape.new(:gapped, rest, rest.map(strand => u32(2 * strand)), rest, network))
    }
  }

  inside_out(found, network, sheet)
}

// Tiny scraps, and stray copies beside a sharp point, make rings that enclose no vinyl to speak of.
fn Shape.is_stray(self, network: Network, sheet: Sheet) -> Bool {
  not @is_own_path and is_sliver(network.route(@outline, sheet), sheet.tiles.tolerance)
}

fn Shape.new(
  form: Form,
  take strands: List<Size>,
  take outline: List<Arm>,
  take closers: List<Size>,
  network: Network,
) -> Shape {
  extent = Extent.around_all(strands.map(strand => network.strands[strand].extent))
  var paths = strands.map(strand => network.strands[strand].path)
  paths.dedup()
  is_own_path = paths is [path]
    and network.is_closed[path]
    and strands.size == network.bounds[path + 1] - network.bounds[path]
  Shape { form, strands, outline, closers, extent, paths, is_own_path }
}

// By the measures that order.stet gives to whole paths, but with a quicker area.
fn inside_out(take found: List<Shape>, network: Network, sheet: Sheet) -> List<Shape> {
  found.sort_by(shape => shape.reach())
  for (start, end) in order.ties(found, shape => shape.reach()) {
    var tied = found[start..end].map(shape => (shape.area(network, sheet), copy shape))
    tied.sort_by(((area, _)) => area)
    for n, (_, shape) in take tied { found[start + n] = shape }
  }

  found
}

fn Shape.reach(self) -> (Int, Int, Int) { (@extent.due(), @extent.y.low, @extent.y.high) }

fn Shape.area(self, network: Network, sheet: Sheet) -> i128 {
  if @form == :gapped { 0 } else { signed_area(network.route(@outline, sheet)).abs() }
}
