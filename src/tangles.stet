// Applies the rules for doubles and joins in full, to scraps of the sheet.
import parallel
import ./discards { Dropped, Why }
import ./doubles
import ./ends { End, each_chain, point_of }
import ./geometry { Segment }
import ./joins
import ./runs { Joined, Run }
import ./sheet { Scrap, Sheet }

// `kept` has the scrap of each of `segments`, and those are what the ends in `partners` refer to.
data Untangled {
  kept: List<Scrap>,
  segments: List<Segment>,
  partners: List<End?>,
  discards: List<Dropped>,
}

// The scraps have to be in the order of the input.
fn untangle(sheet: Sheet, take scraps: List<Scrap>) -> Untangled {
  tolerance = sheet.tiles.tolerance
  input = parallel.map(scraps, scrap => sheet.segment(scrap))
  var sifted = doubles.sift(input, tolerance)
  discards = parallel.map(sifted.discards, discard => Dropped {
    scrap: scraps[position_of(discard.line, input)],
    why: match discard.reason {
      :zero_length => Why.zero_length
      :double_of(line) => Why.double_of(scraps[position_of(line, input)])
    },
  })

  var position = 0
  kept = sifted.kept.map(segment => {
    while input[position].line < segment.line { position += 1 }
    scraps[position]
  })

  partners = joins.join(sifted.kept, tolerance, sifted.sides)
  Untangled { kept, segments: take sifted.kept, partners, discards }
}

fn position_of(line: Int, segments: [Segment]) -> Int {
  // This guess is right unless the input has blank lines or comments.
  guess = line - segments[0].line
  if segments.get(guess) is some(segment) and segment.line == line { return guess }
  segments.partition_point(segment => segment.line < line)
}

// Joins the whole sheet.
pub fn join_all(sheet: Sheet) -> Joined {
  Untangled { kept, segments, partners, discards } = take untangle(sheet, sheet.scraps())
  var chains = List<List<End>>(), loops = List<End?>()
  each_chain(
    kept.size,
    end => partners[end],
    (chain, is_loop) => {
      start = u32(2 * chains.size)
      loops.extend(if is_loop { [some(start + 1), some(start)] } else { [none, none] })
      chains.push(copy chain)
    },
  )

  runs = parallel.map(chains, chain => Run.new(sheet, kept, chain, end => point_of(segments, end)))
  Joined { runs, partners: loops, discards }
}
