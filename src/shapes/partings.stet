// Follows two arms that leave a node side by side, to find which is on the left where they part.
//
// Until then, only jitter or rounding decides that, and afterward either may turn any way. So they
// go in steps, which grow while they stay together, and shrink to close in on where they don't.
part of rims

// Two arms are only followed past this many nodes, or a long stretch would take quadratic time.
const max_nodes_passed = 32

// An arm within this many radians of another only leads back along it.
const max_fold = 0.5

// A place along an arm, past this many points of its route.
data Cursor { arm: End, passed: Size, at: Vector }

fn Chart.point(self, arm: End, n: Size) -> Point {
  route = @routes[segment_of(arm)]
  route[if arm % 2 == 0 { n } else { route.size - 1 - n }]
}

fn Chart.start(self, arm: End) -> Cursor {
  Cursor { arm, passed: 1, at: Vector.of(@point(arm, 0)) }
}

fn Chart.has_ended(self, cursor: Cursor) -> Bool {
  cursor.passed == @routes[segment_of(cursor.arm)].size
}

// Goes on until it leaves a circle that it's in, or else to the arm's far end.
fn Chart.exit(self, take cursor: Cursor, center: Vector, radius: F64) -> Cursor {
  while not @has_ended(cursor) {
    next = Vector.of(@point(cursor.arm, cursor.passed))
    (last, here) = (cursor.at.minus(center), next.minus(center))
    if here.dot(here) > radius * radius {
      way = here.minus(last)
      (ahead, room) = (last.dot(way), radius * radius - last.dot(last))
      along = ((ahead * ahead + way.dot(way) * room).sqrt() - ahead) / way.dot(way)
      return Cursor { ..cursor, at: cursor.at.part_way_to(next, along) }
    }

    cursor.at = next
    cursor.passed += 1
  }

  cursor
}

// Just outside the jitter at a node.
fn Chart.shortest_step(self) -> F64 { F64(4 * @tolerance + 1) }

// The way that an arm leaves its node.
fn Chart.heading(self, arm: End) -> Vector {
  start = @start(arm)
  @exit(start, start.at, @shortest_step()).at.minus(start.at)
}

// Two arms that have come this far side by side. `heading` is their last step.
data Pair { ours: Cursor, theirs: Cursor, heading: Vector? = none }

fn Chart.goes_left_of(self, a: End, b: End, edit blur: Blur) -> Bool {
  var pair = Pair { ours: @start(a), theirs: @start(b) }
  if @follow(edit pair) is some(is_left) { return is_left }
  if @end_together(pair) { return @bulges_left_of(a, b, edit blur) }

  // One is too short to have left the node's jitter.
  if pair.heading is none { return @heading(a).is_left_of(@heading(b)) }

  // One has come to a node that the other only passes.
  for _ in 0..max_nodes_passed {
    for cursor in [pair.ours, pair.theirs] {
      if @has_ended(cursor) { blur.shadowed.add(segment_of(cursor.arm)) }
    }

    pair.ours = @onward(pair.ours) else return false
    pair.theirs = @onward(pair.theirs) else return false
    if pair.ours.arm == pair.theirs.arm { return false }
    if @follow(edit pair) is some(is_left) { return is_left }
  }

  false
}

// Returns whether ours is on the left where they part, or none if either ends first.
fn Chart.follow(self, edit pair: Pair) -> Bool? {
  var step = @shortest_step(), is_closing_in = false
  loop {
    center = pair.ours.at.part_way_to(pair.theirs.at, 0.5)
    (ours, theirs) = (@exit(pair.ours, center, step), @exit(pair.theirs, center, step))
    (our_way, their_way) = (ours.at.minus(center), theirs.at.minus(center))
    apart = our_way.minus(their_way)
    has_ended = @has_ended(ours) or @has_ended(theirs)
    if not has_ended and apart.dot(apart).sqrt() <= F64(2 * @tolerance + 1) {
      pair = Pair { ours, theirs, heading: our_way }
      if step == @shortest_step() { is_closing_in = false }
      step *= if is_closing_in { 0.5 } else { 2.0 }
    } else if step > @shortest_step() {
      (step, is_closing_in) = (step / 2.0, true)
    } else if has_ended {
      if @has_ended(ours) { pair.ours = ours }
      if @has_ended(theirs) { pair.theirs = theirs }
      return none
    } else {
      heading = pair.heading else return our_way.is_left_of(their_way)
      return heading.turn_to(our_way) > heading.turn_to(their_way)
    }
  }
}

// Whether both lead to one node, which they've all but reached.
fn Chart.end_together(self, pair: Pair) -> Bool {
  (a, b) = (opposite(pair.ours.arm), opposite(pair.theirs.arm))
  @fan_of[a] == @fan_of[b] and [pair.ours, pair.theirs].all(cursor => {
    @has_ended(@exit(cursor, @start(a).at, 2.0 * @shortest_step()))
  })
}

// If it has come to a node, it goes on as it was most likely drawn: along an arm that it meets
// exactly, and otherwise as straight as it can.
fn Chart.onward(self, cursor: Cursor) -> Cursor? {
  if not @has_ended(cursor) { return cursor }
  back = opposite(cursor.arm)
  behind = @heading(back)
  choices = @fans[@fan_of[back]].filter_map(arm => {
    angle = behind.turn_to(@heading(arm)).abs()
    if angle > max_fold { (@point(arm, 1) == @point(back, 1), angle, arm) } else { none }
  })

  @start((try choices.max_by(((is_exact, angle, _)) => (is_exact, angle))).2)
}

// For two strands between the same nodes. They may cross, so both nodes go by the area between
// them, and agree.
fn Chart.bulges_left_of(self, a: End, b: End, edit blur: Blur) -> Bool {
  between = @swept_from(a) - @swept_from(b)
  route = @routes[segment_of(a)]
  if between.abs() <= i128(4 * @tolerance) * distance(route[0], route[route.size - 1]) {
    blur.doubled.extend([segment_of(a), segment_of(b)])
  }

  if between != 0 { between < 0 } else { (a < b) == (@fan_of[a] < @fan_of[opposite(a)]) }
}
