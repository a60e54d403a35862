// A set that finds the entries whose measures are all nearly the same as some given ones.
//
// Rounding the measures to make a key won't do, since two that are close may round apart. So a
// search also looks in the next cell, along each measure that's near a border.
import ./precision { max_slip, whole }

// Measures that differ by up to this much are always found. It's the next power of two over the
// most that rounding can move a point.
pub const reach = 1 << whole(max_slip).bit_width()

// Far wider than `reach`, so that most searches look in one cell.
const cell_bits = reach.bit_width() + 5

pub type Measures = [Int; 6]

// The entries in a cell are linked, from the latest back.
data Link<T> { entry: T, earlier: u32? }

pub type Lookalikes<T> { latest: Map<u64, u32>, links: List<Link<T>> }

pub fn Lookalikes.new<T>() -> Lookalikes<T> { Lookalikes { latest: Map(), links: [] } }

pub fn Lookalikes.add(edit self, measures: Measures, take entry: T) {
  earlier = @latest.put(key_of(measures), u32(@links.size))
  @links.push(Link { entry, earlier })
}

// It may return others too.
pub fn Lookalikes.near<T: Copy>(self, measures: Measures) -> List<T> {
  // Each measure that's near a border has a bit in `borders`.
  var borders = 0, found = List<T>()
  for n, measure in measures {
    borders |= Int(cell_of(measure - reach) != cell_of(measure + reach)) << n
  }

  for sides in 0..=borders {
    if sides & ~borders != 0 { continue }
    var place = measures
    for n, edit measure in place {
      measure += if (sides >> n) & 1 == 1 { reach } else { -reach }
    }

    var next = @latest.get(key_of(place))
    while next is some(position) {
      found.push(@links[position].entry)
      next = @links[position].earlier
    }
  }

  found
}

// Zero is in the middle of a cell, since so many curves touch an axis.
fn cell_of(measure: Int) -> Int { (measure + (1 << (cell_bits - 1))) >> cell_bits }

// Cells that share a key only share their entries.
fn key_of(measures: Measures) -> u64 {
  var key: u64 = 0
  for measure in measures {
    key = (key ^ (key >> 32) ^ u64.wrap(cell_of(measure))) *% 0x9e37_79b9_7f4a_7c15
  }

  key
}
