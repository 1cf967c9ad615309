// Holds, releases, recalls and shipments.

import ./helpers {
  ids, inspect_good, line_with_good_sample, line_with_sample_out, pass_boards, reels,
}

test "a passed board can ship once the next sample is found good, and only once" {
  var line = line_with_sample_out()
  expect line.boards_with(:ready) == [1, 2]
  expect line.boards_with(:on_bench) == [7]
  expect line.boards_with(:waiting) == [3, 4, 5, 6, 8, 9]
  expect line.report_shipped(3) fails :not_ready

  line.report_good(7)
  line.report_shipped(3)
  expect line.report_shipped(3) fails :already_shipped
  expect line.boards_with(:ready) == [1, 2, 4, 5, 6, 7]
  expect line.boards_with(:waiting) == [8, 9]

  expect line.holds_on(99) fails :unknown_board
  expect line.release_hold(99) fails :unknown_board
  expect line.standing(99) fails :unknown_board
  expect line.report_shipped(99) fails :unknown_board
}

test "a board stays under overlapping holds until it has a result or both are released" {
  var line = line_with_sample_out()
  expect line.report_defect(7) == [3, 4, 5, 6, 7, 8, 9]
  expect line.boards_with(:held) == [3, 4, 5, 6, 8, 9]
  line.report_good(4)
  expect line.standing(4) == :ready and line.holds_on(4) == []
  expect line.report_defect(6) == [5, 6, 7, 8, 9]
  expect line.holds_on(5) == [6, 7]
  expect line.holds_on(3) == [7]

  expect line.release_hold(7) == [3]
  expect line.standing(3) == :ready
  expect line.release_hold(7) fails :no_open_hold
  expect line.release_hold(4) fails :no_open_hold
  expect line.release_hold(6) == [5, 8, 9]
  expect line.boards_with(:waiting) == [5, 8, 9]
  expect not line.is_relaxed(1)
}

test "a defect on a shipped board recalls the shipped ones that it names" {
  var line = line_with_sample_out()
  line.report_good(7)
  for id in ids(1, 7) { line.report_shipped(id) }
  expect line.report_defect(5) == [3, 4, 5, 6, 8, 9]
  expect line.boards_with(:defective) == [5]
  expect line.boards_with(:recall) == [3, 4, 6]
  expect line.boards_with(:shipped) == [1, 2, 7]
  expect line.boards_with(:held) == [8, 9]
  expect line.report_shipped(5) fails :already_shipped

  expect line.release_hold(5) == [3, 4, 6, 8, 9]
  expect line.boards_with(:shipped) == [1, 2, 3, 4, 6, 7]
  expect line.boards_with(:waiting) == [8, 9]
}

test "a held board keeps its place on the bench, and a released one can be held again" {
  var line = line_with_sample_out()
  expect line.report_defect(3) == ids(3, 9)
  expect line.boards_with(:held) == ids(4, 9)
  expect line.boards_with(:on_bench) == []
  expect line.release_hold(3) == ids(4, 9)
  expect line.boards_with(:on_bench) == [7]
  expect line.boards_with(:waiting) == [4, 5, 6, 8, 9]
  expect line.report_defect(7) == ids(3, 9)
  expect line.boards_with(:held) == [4, 5, 6, 8, 9]
}

test "a board on recall keeps no other waiting, and a good result ends its recall" {
  var line = line_with_sample_out()
  line.report_good(7)
  for id in ids(1, 4) { line.report_shipped(id) }
  expect line.report_defect(5) == [3, 4, 5, 6, 8, 9]
  for id in [6, 9] { line.report_good(u64(id)) }
  expect line.standing(8) == :held
  line.report_good(8)
  inspect_good(edit line, 10)
  inspect_good(edit line, 11)
  pass_boards(edit line, 12, 13)
  line.report_good(13)
  expect line.boards_with(:recall) == [3, 4] and line.standing(12) == :ready
  line.report_good(3)
  expect line.standing(3) == :shipped and line.holds_on(4) == [5]
}

test "a later board doesn't join a hold, and a hold with no board under it is still open" {
  var line = line_with_sample_out()
  _ = line.report_defect(7)
  expect line.report_board(10, 1, reels) == :inspect
  expect line.holds_on(10) == [] and line.holds_on(7) == []
  for id in [3, 4, 5, 6, 8, 9] { line.report_good(u64(id)) }
  expect line.release_hold(7) == []
}

test "a board on recall isn't in doubt and can't be lost, and its release returns it" {
  var line = line_with_good_sample()
  for id in ids(1, 7) { line.report_shipped(id) }
  expect line.report_defect(7) == ids(3, 9)
  expect line.boards_with(:recall) == ids(3, 6)
  expect line.boards_in_doubt() == [8, 9]
  expect line.report_lost(4) fails :not_on_bench
  expect line.report_lost(7) fails :already_checked
  expect line.release_hold(7) == ids(3, 6) + [8, 9]
  expect line.boards_in_doubt() == [8, 9]
}
