// The line that most of these tests start from, and the steps that they take on it.

import sampler { Plan, Sampler }

// Machine 1's reels, before and after its second one is changed.
pub const reels: List<u64> = [10, 20]
pub const new_reels: List<u64> = [10, 21]

pub fn ids(first: Int, last: Int) -> List<u64> {
  List.filled_by(last - first + 1, at => u64(first + at))
}

pub fn pass_boards(
  edit line: Sampler,
  first: u64,
  last: u64,
  machine: u64 = 1,
  with_reels: [u64] = reels,
) {
  for id in first..=last { expect line.report_board(id, machine, with_reels) == :pass }
}

pub fn inspect_boards(edit line: Sampler, first: u64, last: u64) {
  for id in first..=last { expect line.report_board(id, 1, reels) == :inspect }
}

pub fn inspect_good(edit line: Sampler, id: u64, machine: u64 = 1, with_reels: [u64] = reels) {
  expect line.report_board(id, machine, with_reels) == :inspect
  line.report_good(id)
}

// A machine relaxes after 2 good boards, and then has one board in 5 inspected.
pub fn new_line(bench_capacity: Int = 2) -> Sampler {
  Sampler.new(Plan { required_streak: 2, sample_interval: 5, bench_capacity })
}

// Machine 1 has relaxed after boards 1 and 2, and boards 3 to 5 have passed.
pub fn line_with_passed_boards(bench_capacity: Int = 2) -> Sampler {
  var line = new_line(bench_capacity)
  inspect_good(edit line, 1)
  inspect_good(edit line, 2)
  pass_boards(edit line, 3, 5)
  line
}

// Boards 1 and 2 were found good, 7 is on the bench, and the rest up to 9 have passed.
pub fn line_with_sample_out() -> Sampler {
  var line = line_with_passed_boards()
  pass_boards(edit line, 6, 6)
  inspect_boards(edit line, 7, 7)
  pass_boards(edit line, 8, 9)
  line
}

// The same, but board 7 was found good before 8 was made.
pub fn line_with_good_sample() -> Sampler {
  var line = line_with_passed_boards()
  pass_boards(edit line, 6, 6)
  inspect_good(edit line, 7)
  pass_boards(edit line, 8, 9)
  line
}

// Reel 20 has run out, and its last board, 9, has been fetched. Board 7 was found good.
pub fn line_at_reel_change() -> Sampler {
  var line = line_with_sample_out()
  line.report_good(7)
  expect line.report_board(10, 1, new_reels) == :fetch(9)
  line
}

// Makes boards 10 to 16 with the new reels. Their checks are good.
pub fn run_new_reel(edit line: Sampler) {
  inspect_good(edit line, 10, 1, new_reels)
  inspect_good(edit line, 11, 1, new_reels)
  pass_boards(edit line, 12, 15, 1, new_reels)
  inspect_good(edit line, 16, 1, new_reels)
}
