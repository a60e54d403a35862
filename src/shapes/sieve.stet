// Holds what may still be listed inside an outline. The outlines have to come from the inside out.
import ../geometry/extents { Extent }
import ../geometry/octagons { Octagons }

// Each is only listed in this many of the outlines around it, or deep nests would take quadratic
// time. The rest are around those in turn. More than one is for shapes that cross.
const max_around = 4

pub type Sieve { octagons: Octagons, counts: List<Int> }

// An empty one, with a place for each of these.
pub fn Sieve.new(extents: [Extent]) -> Sieve {
  Sieve { octagons: Octagons.new(extents), counts: List.filled(extents.size, 0) }
}

pub fn Sieve.add(edit self, number: Size, extent: Extent) { @octagons.put(number, extent) }

pub fn Sieve.within(self, outer: Extent, margin: Size) -> List<Size> {
  @octagons.inside(outer, margin)
}

// Notes that these were listed in one more outline, and lets go of any that have had enough.
pub fn Sieve.mark_listed(edit self, listed: [Size]) {
  for number in listed {
    @counts[number] += 1
    if @counts[number] == max_around { @octagons.put(number, none) }
  }
}
