// Works out which shapes lie inside which.
import parallel
import ../geometry/ends { segment_of }
import ../geometry/extents { Extent }
import ../geometry/geometry { Point }
import ../geometry/octagons { Octagons }
import ../sheet/sheet { Sheet }
import ./network { Network }
import ./probes
import ./shapes { Shape }
import ./sieve { Sieve }

// Returns the shapes inside each. They have to be in the order that `shapes.find` gives.
//
// A shape is *settled* if it's a path of its own, with none listed inside it. It never waits, so
// the order of whole paths already puts it before any one path around it. It's left out of those,
// which is what keeps lettering quick.
pub fn find(shapes: [Shape], network: Network, sheet: Sheet) -> List<List<Size>> {
  var settled = Sieve.new(shapes.map(shape => shape.extent))
  var unsettled = copy settled
  var insides = List<List<Size>>()
  tolerance = sheet.tiles.tolerance
  for number, outer in shapes {
    var found = unsettled.within(outer.extent, tolerance)
    if outer.form != :gapped and not outer.is_own_path {
      found.append(settled.within(outer.extent, tolerance))
    }

    // A mesh's strands may cross, so it's safer to count all that's in its octagon.
    if outer.form != :mesh and not found.is_empty() {
      points = parallel.map(found, inner => probes_of(shapes[inner], network, sheet))
      found = probes.those_inside(found, points, network.route(outer.outline, sheet), tolerance)
    }

    if outer.form != :gapped {
      settled.mark_listed(found)
      unsettled.mark_listed(found)
      edit home = if outer.is_own_path and found.is_empty() { settled } else { unsettled }
      home.add(number, outer.extent)
    }

    insides.push(found)
  }

  insides
}

// Where shapes run together, two may meet past a third that's between them, as circles do that
// touch at one point. The two are then a mesh, whose inner paths mustn't wait for the third.
pub fn find_captives(edit shapes: [Shape], insides: [List<Size>], network: Network, sheet: Sheet) {
  tolerance = sheet.tiles.tolerance
  for number, inside in insides {
    if shapes[number].form != :mesh or inside.is_empty() { continue }
    paths = copy shapes[number].paths
    strands = paths.map(path => network.strands[network.bounds[path]..network.bounds[path + 1]])
    extents = strands.map(own => Extent.around_all(own.map(strand => strand.extent)))
    var octagons = Octagons.new(extents)
    for n, extent in extents { octagons.put(n, extent) }
    for inner in inside {
      found = octagons.inside(shapes[inner].extent, tolerance)
      if found.is_empty() { continue }
      points = found.map(n => probes.along(strands[n].map(strand => strand.entries[..]), sheet))
      outline = network.route(shapes[inner].outline, sheet)
      for n in probes.those_inside(found, points, outline, tolerance) {
        shapes[inner].captives.push(paths[n])
      }
    }
  }
}

fn probes_of(shape: Shape, network: Network, sheet: Sheet) -> List<Point> {
  probes.along(shape.outline.map(arm => network.strands[segment_of(arm)].entries[..]), sheet)
}
