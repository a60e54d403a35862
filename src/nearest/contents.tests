import random
import ../testing/by_hand { cuts_of }
import ../testing/drawing { cup, polygon, square }

// For each path, all that it has to wait for. They have to be in the usual order.
fn paths_inside(paths: [List<[Int; 4]>], meshes: [Size] = []) -> List<List<Size>> {
  (cuts, sheet) = cuts_of(paths)
  extents = cuts.map(cut => Extent.around(cut.route(sheet)))
  var interiors = cuts.map(cut => Interior.of(cut))
  for mesh in meshes { interiors[mesh] = :reach }
  List.filled_by(cuts.size, outer => {
    var contents = Contents.new(cuts, extents, interiors), found = List<Size>()
    while contents.any_inside(outer, sheet) is some(inner) {
      found.push(inner)
      contents.mark_cut(inner)
    }

    found.sorted()
  })
}

data Box { left: Int, right: Int, bottom: Int, top: Int, has_gap: Bool }

fn Box.sides(self) -> List<[Int; 4]> {
  var sides = polygon([(@left, @bottom), (@right, @bottom), (@right, @top), (@left, @top)])
  sides[3][3] += Int(@has_gap)
  sides
}

fn Box.holds(self, inner: Box) -> Bool {
  @left < inner.left and inner.right < @right and @bottom < inner.bottom and inner.top < @top
}

test "just the boxes inside each are found, however many cross" (seed: u64) {
  var rng = random.new(seed)
  var xs = List.filled_by(80, n => 10 * n), ys = copy xs
  rng.shuffle(edit xs)
  rng.shuffle(edit ys)
  var boxes = List.filled_by(40, n => Box {
    left: min(xs[n], xs[n + 40]),
    right: max(xs[n], xs[n + 40]),
    bottom: min(ys[n], ys[n + 40]),
    top: max(ys[n], ys[n + 40]),
    has_gap: rng.chance(0.3),
  })

  boxes.sort_by(box => box.right)
  for outer, found in paths_inside(boxes.map(box => box.sides())) {
    expect found
      == List<Size>.filled_by(40, n => n).filter(inner => boxes[outer].holds(boxes[inner]))
  }
}

test "a shape in a pocket is outside, unless that's a mesh's" {
  paths = [square(400, 400, 100), square(100, 100, 100), cup(10)]
  expect paths_inside(paths)[2] == [1]
  expect paths_inside(paths, meshes: [2])[2] == [0, 1]
}

test "a shape is found within one that runs out into a pocket" {
  expect paths_inside([square(100, 100, 50), square(50, 50, 540), cup(10)]) == [[], [0], [0]]
}

test "a bent stroke that's inside doesn't bring in what its gap cuts off outside" {
  stroke = [[100, 800, 100, 100], [100, 100, 800, 100], [800, 100, 800, 800]].list()
  expect paths_inside([square(400, 400, 100), stroke, cup(10)]) == [[], [0], [1]]
}

test "a shape is inside though it touches, or is clear by less than a nanometer" {
  diamond = polygon([(0, 50), (50, 0), (100, 50), (50, 100)])
  expect paths_inside([diamond, square(0, 0, 100)])[1] == [0]
  (sliver, wedge) =
    (polygon([(10, 91), (11, 90), (50, 90)]), polygon([(0, 101), (1000, -901), (1000, 101)]))
  expect paths_inside([sliver, wedge])[1] == [0]
}

test "a stroke is inside if any of it is, though most of it runs along the outline" {
  along = List.filled_by(20, n => [-1, 10 * n + 10, -1, 10 * n + 20])
  dips_in = along + [[-1, 210, 50, 220]]
  expect paths_inside([along, square(0, 0, 900)])[1] == []
  expect paths_inside([dips_in, square(0, 0, 900)])[1] == [0]
}
