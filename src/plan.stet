// Turns loose segments into a plan for the cutter.
import ./audit
import ./closings
import ./cuts { Cut, Shape }
import ./discards { Discard }
import ./ends { End }
import ./gaps { OpenEnd }
import ./geometry { is_within }
import ./layout { Layout }
import ./loops
import ./nearest
import ./order
import ./rules
import ./runs { Joined }
import ./sheet { Scrap, Sheet }
import ./stitching
import ./turns { Schedule }

pub data Plan {
  // In the order that they're to be cut.
  cuts: List<Cut>,
  // In the order of their cuts.
  open_ends: List<OpenEnd>,
  // In the order of the input.
  discards: List<Discard>,
  // What the order has to respect, where it isn't enough to order whole paths.
  nests: List<Nest> = [],
  order: Order = :usual,
}

// The usual order goes along the roll. In both, inner shapes come first.
pub type Order = usual | nearest

// A shape, whichever paths cut it, and the closed shapes that were found inside it. `rest` has any
// scraps of its own that aren't on its outline, such as the inner lines of a grid.
pub data Nest { outline: List<Scrap>, rest: List<Scrap>, inside: List<Scrap> }

pub fn make(sheet: Sheet, wanted: Order = :usual) -> Plan {
  claim rules.are_kept(result, sheet) and result.order == wanted

  plan = draft(sheet, wanted)
  audit.check(plan, sheet) catch flaw { panic("the plan {flaw.message}") }
  plan
}

fn draft(sheet: Sheet, wanted: Order) -> Plan {
  claim result.order == wanted

  joined = stitching.join(sheet)
  var groups = take joined.discards, pinned = Set<End>()
  var shapes = cuts.trace(sheet, take joined.runs, joined.partners)
  put_outer_loops_last(edit shapes, sheet, joined.has_plain_runs)
  loop {
    specks = take_specks(edit shapes, sheet)
    shapes = order.arrange(sheet, shapes)
    layout = Layout.of(shapes, sheet, joined.tangled_ends)
    needed = match take turns.schedule(shapes, layout, sheet, pinned) {
      :needs(found) => found
      :ready(schedule) => {
        groups.push(specks.map(speck => Discard { scrap: speck.cut.start() / 2, why: :speck }))
        ordered = in_order(shapes, schedule, layout, wanted, sheet)
        return Plan {
          open_ends: gaps.open_ends(sheet, ordered),
          cuts: ordered,
          discards: discards.sorted_by_line(groups, sheet),
          nests: schedule.nests,
          order: wanted,
        }
      }
    }

    for closing in needed {
      for (a, b) in closing.corners { pinned.extend([a, b]) }
    }

    shapes.append(specks)
    var changed = closings.rejoin(needed, edit shapes, sheet)
    put_outer_loops_last(edit changed, sheet, true)
    shapes.append(changed)
  }
}

fn in_order(
  take shapes: List<Shape>,
  schedule: Schedule,
  layout: read Layout?,
  wanted: Order,
  sheet: Sheet,
) -> List<Cut> {
  usual = schedule.turns.map(turn => turn.start.applied_to(shapes[turn.path].take_out().cut))
  if wanted == :usual { return usual }
  extents = schedule.turns.map(turn => shapes[turn.path].extent)
  nearest.reorder(usual, extents, schedule, layout, sheet)
}

fn put_outer_loops_last(edit shapes: [Shape], sheet: Sheet, has_plain_runs: Bool) {
  shapes.parallel_each((_, edit shape) => {
    loops.put_outer_last(edit shape.cut, sheet, has_plain_runs)
  })
}

fn take_specks(edit shapes: List<Shape>, sheet: Sheet) -> List<Shape> {
  var specks = List<Shape>()
  for edit shape in shapes {
    if is_speck(shape.cut, sheet) { specks.push(shape.take_out()) }
  }

  shapes.retain(shape => not shape.cut.runs.is_empty())
  specks
}

// A scrap that's joined to nothing, and no longer than the tolerance, would only nick the vinyl.
fn is_speck(cut: Cut, sheet: Sheet) -> Bool {
  if cut.runs.size > 1 or cut.runs[0].size > 1 { return false }
  segment = sheet.segment_from(cut.start())
  is_within(segment.from, segment.to, sheet.tiles.tolerance)
}
