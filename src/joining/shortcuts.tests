import ../testing/drawing { SmallTolerance, drawn, scatter, tangle }
import ./discards { Discard }
import ./doubles
import ./joins

data Settled { joints: List<Joint>, doubles: List<Double>, tangled: Size }

fn settled(segments: [Segment], tolerance: Tolerance, roles: [Role] = []) -> Settled {
  points = segments.flat_map(segment => [segment.from, segment.to])
  ends = List.filled_by(points.size, end => u32(end))
  shortcuts = Shortcuts.settle(points, ends.map(end => roles.get(end) else :inner), tolerance)
  Settled {
    joints: ends.map(end => shortcuts.joint(end)),
    doubles: shortcuts.doubles,
    tangled: ends.count(end => shortcuts.is_tangled(end)),
  }
}

test "a near miss is joined, and its copy is dropped" {
  found = settled(drawn([[0, 0, 100, 0], [101, 1, 200, 0], [100, 2, 1, 0]]), 5)
  expect found.joints == [:open, :to(2), :to(1), :open, :dropped, :dropped]
  expect found.doubles == [Double { original: 0, repeat: 2 }] and found.tangled == 0
}

test "a crossing and a sharp point are left to the full rules" {
  expect settled(drawn([[0, 0, 100, 0], [0, 0, 0, 100], [-100, 0, 0, 0]]), 5).joints
    == [:loose, :open, :loose, :open, :open, :loose]
  expect settled(drawn([[0, 0, 100, 2], [0, 0, 100, -2]]), 5).joints
    == List.filled(4, Joint.twinned)
}

test "an end isn't settled if some of those around it may be missing" {
  segments = drawn([[0, 0, 100, 0], [101, 0, 200, 0]])
  expect settled(segments, 5, [:outer, :inner, :outer, :absent]).joints
    == List.filled(4, Joint.loose)
}

fn expect_as_full_rules(input: [Segment], tolerance: Tolerance) {
  segments = input.filter(segment => segment.from != segment.to)
  found = settled(segments, tolerance)
  sifted = doubles.sift(segments, tolerance)
  partners = joins.join(sifted.kept, tolerance, sifted.sides)
  for double in found.doubles {
    expect sifted.discards.has(Discard { scrap: double.repeat, why: :double_of(double.original) })
  }

  places = segments.map(segment => sifted.kept.find(segment))
  for end, joint in found.joints {
    if joint is :dropped | :twinned { continue }
    position = places[end / 2] else panic("the segment should have been kept")
    partner = partners[2 * position + end % 2]
    if joint == :open { expect partner is none }
    if joint is :to(other) {
      expect partner is some(real) and places[other / 2] == Int(real / 2) and real % 2 == other % 2
    }
  }
}

test "whatever is settled is as the full rules have it" (seed: u64, tolerance: SmallTolerance) {
  expect_as_full_rules(tangle(seed), tolerance)
  expect_as_full_rules(scatter(seed, tolerance), tolerance)
}
