// Holds, releases, standings and shipments.

import sampler { Plan, Sampler }

const reels: List<u64> = [10, 20]

fn Sampler.pass_boards(
  edit self,
  first: u64,
  last: u64,
  machine: u64 = 1,
  with_reels: [u64] = reels,
) {
  for id in first..=last { expect @report_board(id, machine, with_reels) == :pass }
}

fn Sampler.inspect_good(edit self, id: u64, machine: u64 = 1, with_reels: [u64] = reels) {
  expect @report_board(id, machine, with_reels) == :inspect
  @report_good(id)
}

// Boards 1 and 2 were found good, 7 is on the bench, and the rest up to 9 have passed.
fn line_with_sample_out() -> Sampler {
  var line = Sampler.new(Plan { required_streak: 2, sample_interval: 5, bench_capacity: 2 })
  line.inspect_good(1)
  line.inspect_good(2)
  line.pass_boards(3, 6)
  expect line.report_board(7, 1, reels) == :inspect
  line.pass_boards(8, 9)
  line
}

test "a board stays under overlapping holds until it has a result or both are released" {
  var line = line_with_sample_out()
  expect line.report_defect(7) == [3, 4, 5, 6, 7, 8, 9]
  line.report_good(4)
  expect line.holds_on(4) == []
  expect line.report_defect(6) == [5, 6, 7, 8, 9]
  expect line.holds_on(5) == [6, 7]
  expect line.holds_on(3) == [7]

  expect line.release_hold(7) == [3]
  expect line.release_hold(7) fails :no_open_hold
  expect line.release_hold(4) fails :no_open_hold
  expect line.release_hold(6) == [5, 8, 9]
  expect not line.is_relaxed(1)
}

test "a later board doesn't join a hold, and a hold with no board under it is still open" {
  var line = line_with_sample_out()
  _ = line.report_defect(7)
  expect line.report_board(10, 1, reels) == :inspect
  expect line.holds_on(10) == [] and line.holds_on(7) == []
  for id in [3, 4, 5, 6, 8, 9] { line.report_good(u64(id)) }
  expect line.release_hold(7) == []
}
