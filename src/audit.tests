import ./drawing { drawn }
import ./plan as plans

// A triangle with gaps of 1, 2 and 3, and then a discard of each kind.
fn sample() -> List<Segment> {
  drawn([
    [0, 0, 100, 0],
    [101, 0, 50, 80],
    [50, 82, 0, 3],
    [100, 0, 0, 0],
    [9, 9, 9, 9],
    [500, 0, 501, 0],
  ])
}

test "a join that's too wide is caught, within a cut or where it closes" {
  var job = plans.make(sample(), 3)
  expect joins_are_close(job, 3) and not joins_are_close(job, 2)
  job.cuts[0].is_closed = false
  expect joins_are_close(job, 2) and not joins_are_close(job, 1)
}

type Slip =
  | segment_skipped
  | segment_cut_twice
  | segment_moved
  | segment_invented
  | discard_unlisted
  | discard_listed_twice
  | discard_also_cut
  | not_zero_length
  | not_a_speck
  | not_a_double
  | double_of_a_discard

test "each slip in the accounts is caught" {
  var job = plans.make(sample(), 3)
  expect accounts_for(job, sample(), 3)
  match each(Slip.all) {
    :segment_skipped => job.cuts[0].entries.truncate(2)
    :segment_cut_twice => job.cuts[0].entries.push(1)
    :segment_moved => job.segments[2].to.x += 1
    :segment_invented => job.segments.push(Segment { ..job.segments[0], line: 7 })
    :discard_unlisted => job.discards.truncate(2)
    :discard_listed_twice => job.discards.push(job.discards[2])
    :discard_also_cut => job.cuts.push(Cut { entries: [6], is_closed: false })
    :not_zero_length => job.discards[2].reason = :zero_length
    :not_a_speck => job.discards[0].reason = :speck
    :not_a_double => job.discards[0].reason = :double_of(2)
    :double_of_a_discard => job.discards[0].reason = :double_of(4)
  }

  expect not accounts_for(job, sample(), 3)
}
