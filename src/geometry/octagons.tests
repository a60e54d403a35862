import ./geometry { Point }

test "a search finds just the octagons in the set that fit" (
  corners: List<(i8, i8, i8, i8, Bool)>,
  margin: u8,
) {
  ends = corners.map(((x1, y1, x2, y2, _)) => [Point { x: x1, y: y1 }, Point { x: x2, y: y2 }])
  extents = ends.map(points => Extent.around(points))
  var set = Octagons.new(extents)
  for number, extent in extents { set.put(number, extent) }
  for number, (_, _, _, _, stays) in corners {
    if not stays { set.put(number, none) }
  }

  for outer in extents {
    expected = List<Size>.filled_by(extents.size, number => number).filter(number => {
      corners[number].4
        and ends[number].all(point => Extent.of(point).nearly_fits_in(outer, margin))
    })

    expect set.inside(outer, margin).sorted() == expected
  }
}
