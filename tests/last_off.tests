// The check on a machine's last board, when its reels change or it stops.

import ./helpers { line_with_passed_boards, new_reels, reels }

test "a reel change fetches the last board, and a defect there holds the reel's end" {
  var line = line_with_passed_boards()
  expect line.report_board(6, 1, new_reels) == :fetch(5)
  expect line.report_board(6, 1, new_reels) == :inspect
  expect line.is_paused()
  expect line.report_defect(5) == [3, 4, 5, 6]
  expect not line.is_paused()
}

test "a fetch doesn't record the new board, and its result counts like any other" {
  var line = line_with_passed_boards(bench_capacity: 1)
  expect line.report_board(6, 1, new_reels) == :fetch(5)
  expect line.report_good(6) fails :unknown_board
  expect line.report_board(6, 1, new_reels) == :pause
  line.report_good(5)
  expect line.report_board(6, 1, new_reels) == :inspect
  expect line.report_defect(6) == [6]
}

test "a last board that was a sample isn't fetched" {
  var line = line_with_passed_boards()
  expect line.report_board(6, 1, reels) == :pass
  expect line.report_board(7, 1, reels) == :inspect
  expect line.report_board(8, 1, new_reels) == :inspect
}

test "a repeated id is refused before any fetch, and a last board with a result isn't fetched" {
  var line = line_with_passed_boards()
  expect line.report_board(4, 1, new_reels) fails :duplicate_board
  if each(true, false) { line.report_good(5) } else { _ = line.report_defect(5) }
  expect line.report_board(6, 1, new_reels) == :inspect
}

test "a full bench delays a last-off check" {
  var line = line_with_passed_boards()
  for id in 101..=102 { expect line.report_board(u64(id), 2, [30]) == :inspect }
  expect line.report_board(6, 1, new_reels) == :pause
  expect line.report_stop(1) == :pause
  expect line.report_stop(2) == :nothing_to_fetch
  line.report_good(101)
  expect line.report_board(6, 1, new_reels) == :fetch(5)
  expect line.report_board(6, 1, new_reels) == :pause
}

test "a last board that's held is still fetched" {
  var line = line_with_passed_boards()
  expect line.report_defect(3) == [3, 4, 5]
  expect line.report_board(6, 1, [10, 20, 30]) == :fetch(5)
}

test "replacing, adding or removing a reel fetches, but another machine's first board doesn't" {
  var line = line_with_passed_boards()
  changed: List<u64> = each([10, 21], [10, 20, 30], [10], [])
  expect line.report_board(101, 2, changed) == :inspect
  expect line.report_board(6, 1, changed) == :fetch(5)
}

test "a stop fetches once, and neither tightens inspection nor puts off the next sample" {
  var line = line_with_passed_boards()
  expect line.report_stop(1) == :fetch(5)
  expect line.report_stop(1) == :nothing_to_fetch
  expect line.report_stop(9) == :nothing_to_fetch
  expect line.is_relaxed(1)
  expect line.report_board(6, 1, reels) == :pass
  expect line.report_board(7, 1, reels) == :inspect
}

test "a board that a stop fetched isn't fetched again at a reel change" {
  var line = line_with_passed_boards()
  expect line.report_stop(1) == :fetch(5)
  expect line.report_board(6, 1, new_reels) == :inspect
}

test "a stop that met a full bench fetches whichever board is last when it's reported again" {
  var line = line_with_passed_boards(bench_capacity: 1)
  expect line.report_board(101, 2, [30]) == :inspect
  expect line.report_stop(1) == :pause
  expect line.report_stop(9) == :nothing_to_fetch
  line.report_good(101)

  last: u64 = each(5, 6)
  if last == 6 { expect line.report_board(6, 1, reels) == :pass }
  expect line.report_stop(1) == :fetch(last)
  expect line.is_paused()
}
