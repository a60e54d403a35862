// Turns loose segments into a plan for the cutter.
import ./audit/audit
import ./geometry/ends { End }
import ./geometry/geometry { is_within }
import ./joining/discards { Discard }
import ./joining/stitching
import ./nearest/nearest
import ./ordering/closings
import ./ordering/order
import ./ordering/turns { Schedule }
import ./paths/cuts { Cut, MeasuredCut }
import ./paths/gaps { OpenEnd }
import ./paths/loops
import ./rules
import ./shapes/layout { Layout }
import ./sheet/sheet { Scrap, Sheet }

pub data Plan {
  // In the order that they're to be cut.
  cuts: List<Cut>,
  // In the order of their cuts.
  open_ends: List<OpenEnd>,
  // In the order of the input.
  discards: List<Discard>,
  // What the order has to respect, where it isn't enough to order whole paths.
  nests: List<Nest> = [],
  order: Order = :usual,
}

// The usual order goes along the roll. In both, inner shapes come first.
pub type Order = usual | nearest

// A shape, whichever paths cut it, and the closed shapes that were found inside it. `rest` has any
// scraps of its own that aren't on its outline, such as the inner lines of a grid.
pub data Nest { outline: List<Scrap>, rest: List<Scrap>, inside: List<Scrap> }

pub fn make(sheet: Sheet, wanted: Order = :usual) -> Plan {
  claim rules.are_kept(result, sheet) and result.order == wanted

  plan = draft(sheet, wanted)
  audit.check(plan, sheet) catch flaw { panic("the plan {flaw.message}") }
  plan
}

fn draft(sheet: Sheet, wanted: Order) -> Plan {
  claim result.order == wanted

  joined = stitching.join(sheet)
  var groups = take joined.discards, pinned = Set<End>()
  var paths = cuts.trace(sheet, take joined.runs, joined.partners)
  put_outer_loops_last(edit paths, sheet, joined.has_plain_runs)
  loop {
    specks = take_specks(edit paths, sheet)
    paths = order.arrange(sheet, paths)
    layout = Layout.of(paths, sheet, joined.tangled_ends)
    needed = match take turns.schedule(paths, layout, sheet, pinned) {
      :needs(found) => found
      :ready(schedule) => {
        groups.push(specks.map(speck => Discard { scrap: speck.cut.start() / 2, why: :speck }))
        ordered = in_order(paths, schedule, layout, wanted, sheet)
        return Plan {
          open_ends: gaps.open_ends(sheet, ordered),
          cuts: ordered,
          discards: discards.sorted_by_line(groups, sheet),
          nests: schedule.nests,
          order: wanted,
        }
      }
    }

    for closing in needed {
      for (a, b) in closing.corners { pinned.extend([a, b]) }
    }

    paths.append(specks)
    var changed = closings.rejoin(needed, edit paths, sheet)
    put_outer_loops_last(edit changed, sheet, true)
    paths.append(changed)
  }
}

fn in_order(
  take paths: List<MeasuredCut>,
  schedule: Schedule,
  layout: read Layout?,
  wanted: Order,
  sheet: Sheet,
) -> List<Cut> {
  usual = schedule.turns.map(turn => turn.start.applied_to(paths[turn.path].take_out().cut))
  if wanted == :usual { return usual }
  extents = schedule.turns.map(turn => paths[turn.path].extent)
  nearest.reorder(usual, extents, schedule, layout, sheet)
}

fn put_outer_loops_last(edit paths: [MeasuredCut], sheet: Sheet, has_plain_runs: Bool) {
  paths.parallel_each((_, edit measured) => {
    loops.put_outer_last(edit measured.cut, sheet, has_plain_runs)
  })
}

fn take_specks(edit paths: List<MeasuredCut>, sheet: Sheet) -> List<MeasuredCut> {
  var specks = List<MeasuredCut>()
  for edit measured in paths {
    if is_speck(measured.cut, sheet) { specks.push(measured.take_out()) }
  }

  paths.retain(measured => not measured.cut.runs.is_empty())
  specks
}

// A scrap that's joined to nothing, and no longer than the tolerance, would only nick the vinyl.
fn is_speck(cut: Cut, sheet: Sheet) -> Bool {
  if cut.runs.size > 1 or cut.runs[0].size > 1 { return false }
  segment = sheet.segment_from(cut.start())
  is_within(segment.from, segment.to, sheet.tiles.tolerance)
}
