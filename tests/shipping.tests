// Holds, releases, standings and shipments.

import sampler { Plan, Sampler }

const reels: List<u64> = [10, 20]

fn Sampler.pass_boards(
  edit self,
  first: u64,
  last: u64,
  machine: u64 = 1,
  with_reels: [u64] = reels,
) {
  for id in first..=last { expect @report_board(id, machine, with_reels) == :pass }
}

fn Sampler.inspect_good(edit self, id: u64, machine: u64 = 1, with_reels: [u64] = reels) {
  expect @report_board(id, machine, with_reels) == :inspect
  @report_good(id)
}

// Boards 1 and 2 were found good, 7 is on the bench, and the rest up to 9 have passed.
fn line_with_sample_out() -> Sampler {
  var line = Sampler.new(Plan { required_streak: 2, sample_interval: 5, bench_capacity: 2 })
  line.inspect_good(1)
  line.inspect_good(2)
  line.pass_boards(3, 6)
  expect line.report_board(7, 1, reels) == :inspect
  line.pass_boards(8, 9)
  line
}

test "a board stays under overlapping holds until it has a result or both are released" {
  var line = line_with_sample_out()
  expect line.report_defect(7) == [3, 4, 5, 6, 7, 8, 9]
  line.report_good(4)
  expect line.holds_on(4) == []
  expect line.report_defect(6) == [5, 6, 7, 8, 9]
  expect line.holds_on(5) == [6, 7]
  expect line.holds_on(3) == [7]

  expect line.release_hold(7) == [3]
  expect line.release_hold(7) fails :no_open_hold
  expect line.release_hold(4) fails :no_open_hold
  expect line.release_hold(6) == [5, 8, 9]
  expect not line.is_relaxed(1)
}

test "a later board doesn't join a hold, and a hold with no board under it is still open" {
  var line = line_with_sample_out()
  _ = line.report_defect(7)
  expect line.report_board(10, 1, reels) == :inspect
  expect line.holds_on(10) == [] and line.holds_on(7) == []
  for id in [3, 4, 5, 6, 8, 9] { line.report_good(u64(id)) }
  expect line.release_hold(7) == []
}

test "a good check that's overruled clears nothing, but an earlier one still does" {
  var line = line_with_sample_out()
  line.report_good(7)
  line.report_good(4)
  expect line.standing(5) == :ready
  _ = line.report_defect(7)
  expect line.release_hold(7) == [5, 6, 8, 9]
  expect line.standing(3) == :ready and line.standing(5) == :waiting
}

test "a board waits on a reel that moved to another machine, across a long break" {
  idle = u64(each(990..=995)) + each(0, 1000, 2500)
  var line = line_with_sample_out()
  line.report_good(7)
  line.report_good(9)
  for id in 1000..1000 + idle {
    if line.report_board(id, 2, [30]) == :inspect { line.report_good(id) }
  }

  // Board 8 is cleared by 9, which comes before the board that's now on the bench.
  expect line.report_board(10, 3, [20]) == :inspect
  expect line.standing(8) == :ready
  _ = line.report_defect(9)
  expect line.release_hold(9) == [8, 10]
  line.inspect_good(11, with_reels: [10])
  expect line.standing(6) == :ready and line.standing(8) == :waiting
  line.report_good(10)
  expect line.standing(8) == :ready
}
