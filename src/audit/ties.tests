import ../testing/by_hand { cuts_of }
import ../testing/drawing { polygon, square }

fn is_settled(paths: [List<[Int; 4]>], order: Order) -> Bool {
  (cuts, sheet) = cuts_of(paths)
  octagons = cuts.map(cut => Extent.around(cut.route(sheet)))
  are_settled(cuts, octagons, List.filled(cuts.size, false), order, sheet)
}

// Both have the octagon of a square. The notched one covers less, but isn't inside the other.
const dented = polygon([(0, 0), (90, 0), (80, 45), (90, 90), (0, 90)])
const notched = polygon([(0, 0), (90, 0), (90, 90), (45, 40), (0, 90)])

test "in the nearest order, a tie is caught past the paths between the two" {
  (frame, other) = (square(0, 0, 90), square(200, 0, 50))
  expect is_settled([dented, other, frame], :nearest)
  expect not is_settled([frame, other, dented], :nearest)
}

test "two tied shapes that cross only have to be in order without --nearest" {
  expect is_settled([notched, dented], each(Order.all))
  expect is_settled([dented, notched], :nearest) and not is_settled([dented, notched], :usual)
}
