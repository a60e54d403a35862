// The shapes in artwork that has junctions, and which lie inside which.
import ../geometry/ends { End }
import ../paths/cuts { MeasuredCut }
import ../sheet/sheet { Sheet }
import ./enclosures
import ./network { Network }
import ./shapes { Shape }

// `insides` has the shapes that are listed inside each.
pub data Layout { network: Network, shapes: List<Shape>, insides: List<List<Size>> }

// Returns none if there's no junction. `tangled_ends` is as in `Joined`.
pub fn Layout.of(paths: [MeasuredCut], sheet: Sheet, tangled_ends: Set<End>?) -> Layout? {
  network = try Network.of(paths, sheet, tangled_ends)
  var found = shapes.find(network, sheet)
  insides = enclosures.find(found, network, sheet)
  enclosures.find_captives(edit found, insides, network, sheet)
  Layout { network, shapes: found, insides }
}

// Whether the order of whole paths already finishes the inner shapes first.
pub fn Layout.is_plain(self) -> Bool {
  @insides.all(inside => inside.is_empty()) and @shapes.all(shape => shape.form != :mesh)
}
