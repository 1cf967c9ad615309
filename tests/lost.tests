// Boards that are lost, at the bench or away from it.

import sampler { Sampler }
import ./helpers {
  ids, inspect_boards, inspect_good, line_at_reel_change, line_with_good_sample,
  line_with_sample_out, new_line, new_reels, pass_boards, reels, run_new_reel,
}

test "the next board is inspected in place of a lost one, and the count starts again from it" {
  var line = line_with_sample_out()
  line.report_lost(7)
  expect line.boards_with(:lost) == [7]
  expect line.boards_with(:held) == [] and line.boards_with(:on_bench) == []
  expect line.is_relaxed(1)
  expect line.boards_with(:waiting) == [3, 4, 5, 6, 8, 9]

  inspect_boards(edit line, 10, 10)
  pass_boards(edit line, 11, 14)
  inspect_boards(edit line, 15, 15)
  line.report_good(10)
  expect line.boards_with(:ready) == [1, 2, 3, 4, 5, 6, 8, 9, 10]
}

test "a loss makes room on a full bench, and keeps no board waiting" {
  var line = line_with_sample_out()
  pass_boards(edit line, 10, 11)
  inspect_boards(edit line, 12, 12)
  expect line.report_board(13, 1, reels) == :pause
  line.report_lost(7)
  expect not line.is_paused()
  inspect_boards(edit line, 13, 13)
  line.report_good(12)
  expect line.boards_with(:ready) == [1, 2, 3, 4, 5, 6, 8, 9, 10, 11, 12]
}

test "nothing is fetched in place of a lost last board" {
  var line = line_with_sample_out()
  line.report_good(7)
  expect line.report_stop(1) == :fetch(9)
  line.report_lost(9)
  expect line.report_stop(1) == :nothing_to_fetch
  expect line.standing(8) == :waiting
  inspect_good(edit line, 10)
  expect line.standing(8) == :ready
}

test "the check that's owed outlasts another machine's boards, a pause and a last-off check" {
  var line = line_with_sample_out()
  line.report_lost(7)
  expect line.report_board(101, 2, reels) == :inspect
  expect line.report_stop(1) == :fetch(9)
  expect line.report_board(10, 1, reels) == :pause
  line.report_good(9)
  inspect_good(edit line, 10)
  pass_boards(edit line, 11, 14)
}

test "one board is inspected in place of two that were lost before it" {
  var line = line_with_sample_out()
  expect line.report_stop(1) == :fetch(9)
  line.report_lost(7)
  line.report_lost(9)
  inspect_boards(edit line, 10, 10)
  pass_boards(edit line, 11, 14)
}

test "only a board with no result can be lost, and it then can't be found good or ship" {
  var line = line_with_sample_out()
  expect line.report_lost(99) fails :unknown_board
  expect line.report_lost(1) fails :already_checked
  pass_boards(edit line, 10, 10)
  line.report_lost(7)
  expect line.report_lost(7) fails :already_checked
  expect line.report_good(7) fails :already_checked
  expect line.report_shipped(7) fails :not_ready
}

test "a reel whose last board is lost leaves its unchecked boards waiting" {
  var line = line_with_sample_out()
  line.report_good(7)
  expect line.report_board(10, 1, new_reels) == :fetch(9)
  line.report_lost(9)
  inspect_good(edit line, 10, with_reels: new_reels)
  expect line.standing(8) == :waiting
  expect line.boards_with(:ready) == [1, 2, 3, 4, 5, 6, 7, 10]

  line.report_good(8)
  expect line.boards_with(:ready) == [1, 2, 3, 4, 5, 6, 7, 8, 10]
}

test "a lost board is under no hold, though defects still name it" {
  var line = line_with_sample_out()
  expect line.report_defect(3) == [3, 4, 5, 6, 7, 8, 9]
  line.report_lost(7)
  expect line.holds_on(7) == []
  expect line.boards_with(:held) == [4, 5, 6, 8, 9]
  expect line.release_hold(3) == [4, 5, 6, 8, 9]
  expect line.report_defect(5) == [3, 4, 5, 6, 7, 8, 9]
  expect line.standing(7) == :lost
  expect line.boards_with(:held) == [4, 6, 8, 9]
}

test "a lost board that turns up defective is like any other" {
  var line = line_with_sample_out()
  line.report_lost(7)
  expect line.release_hold(7) fails :no_open_hold
  expect line.report_defect(7) == [3, 4, 5, 6, 7, 8, 9]
  expect line.boards_with(:defective) == [7]
  expect line.boards_with(:lost) == []
  expect line.boards_with(:held) == [3, 4, 5, 6, 8, 9]
  expect not line.is_relaxed(1)
  expect line.report_lost(7) fails :already_checked
}

// Boards 1 to 5 are on the bench, and the machine needs two good ones in a row.
fn line_with_streak_out() -> Sampler {
  var line = new_line(bench_capacity: 9)
  inspect_boards(edit line, 1, 5)
  line
}

test "a lost board breaks a streak, which starts again after it" {
  var line = line_with_streak_out()
  line.report_good(1)
  line.report_lost(2)
  line.report_good(3)
  expect not line.is_relaxed(1)
  line.report_good(4)
  expect line.is_relaxed(1)
}

test "a loss relaxes a machine whose streak was only waiting for that board" {
  var line = line_with_streak_out()
  line.report_good(2)
  line.report_good(3)
  expect not line.is_relaxed(1)
  line.report_lost(1)
  expect line.is_relaxed(1)
  inspect_boards(edit line, 6, 6)
  pass_boards(edit line, 7, 10)
}

test "a streak still waits for a result that's out from before a lost board" {
  var line = line_with_streak_out()
  line.report_lost(2)
  line.report_good(3)
  line.report_good(4)
  expect not line.is_relaxed(1)
  if each(true, false) { line.report_good(1) } else { line.report_lost(1) }
  expect line.is_relaxed(1)
}

test "a loss doesn't break a streak that's complete before it, whichever is reported first" {
  var line = line_with_streak_out()
  line.report_good(2)
  is_loss_first = each(true, false)
  if is_loss_first { line.report_lost(3) }
  line.report_good(1)
  if not is_loss_first { line.report_lost(3) }
  expect line.is_relaxed(1)
}

test "boards that a lost one would have cleared are listed as ready after a later good check" {
  var line = line_with_sample_out()
  expect line.report_stop(1) == :fetch(9)
  line.report_lost(9)
  line.report_lost(7)
  inspect_good(edit line, 10, with_reels: new_reels)
  expect line.boards_with(:ready) == [1, 2, 10]
  inspect_good(edit line, 11, 3, [20])
  expect line.boards_with(:ready) == [1, 2, 3, 4, 5, 6, 8, 10, 11]
}

test "a held board that's mislaid doesn't become ready when its hold is released" {
  var line = line_with_sample_out()
  expect line.report_defect(7) == [3, 4, 5, 6, 7, 8, 9]
  line.report_lost(4)
  expect line.boards_with(:held) == [3, 5, 6, 8, 9]
  inspect_good(edit line, 10)
  inspect_good(edit line, 11)
  expect line.release_hold(7) == [3, 5, 6, 8, 9]
  expect line.boards_with(:ready) == [1, 2, 3, 5, 6, 8, 9, 10, 11]
  expect line.standing(4) == :lost
  expect line.report_shipped(4) fails :not_ready
}

test "a loss away from the bench frees no place there, and a shipped board can't be lost" {
  var line = line_with_sample_out()
  pass_boards(edit line, 10, 11)
  inspect_boards(edit line, 12, 12)
  line.report_lost(3)
  expect line.is_paused()
  line.report_good(7)
  line.report_shipped(4)
  expect line.report_lost(4) fails :not_on_bench
  line.report_lost(5)
  expect line.report_lost(3) fails :already_checked
  expect line.boards_with(:lost) == [3, 5]
  expect line.boards_with(:ready) == [1, 2, 6, 7]

  line.report_shipped(7)
  expect line.report_lost(7) fails :already_checked
}

test "a last board that's lost before it's fetched needs no last-off check" {
  var line = line_with_sample_out()
  line.report_good(7)
  line.report_lost(9)
  expect line.report_stop(1) == :nothing_to_fetch
  expect line.boards_in_doubt() == [8]
  inspect_good(edit line, 10)
  expect line.standing(8) == :ready
  expect line.boards_in_doubt() == []
}

// Reel 20's last board was lost, and the machine has gone on to make 10 to 21.
fn line_past_lost_reel_end() -> Sampler {
  var line = line_at_reel_change()
  line.report_lost(9)
  run_new_reel(edit line)
  pass_boards(edit line, 17, 20, 1, new_reels)
  inspect_good(edit line, 21, 1, new_reels)
  line
}

test "a board that a lost reel end leaves in doubt keeps later ones waiting until it's checked" {
  var line = line_past_lost_reel_end()
  expect line.boards_in_doubt() == [8]
  expect line.boards_with(:waiting) == [8] + ids(12, 15) + ids(17, 20)
  line.report_good(8)
  expect line.boards_with(:ready) == ids(1, 8) + ids(10, 21)
  expect line.boards_in_doubt() == []
}

test "writing off a board that's in doubt frees those that waited behind it" {
  var line = line_past_lost_reel_end()
  line.report_lost(8)
  expect line.boards_with(:lost) == [8, 9]
  expect line.boards_with(:ready) == ids(1, 7) + ids(10, 21)
  expect line.is_relaxed(1)
  expect line.report_board(22, 1, new_reels) == :inspect
}

test "a lost board that turns up defective recalls those that shipped after its loss" {
  var line = line_past_lost_reel_end()
  line.report_lost(8)
  for id in line.boards_with(:ready) { line.report_shipped(id) }
  _ = line.report_defect(8)
  expect line.boards_with(:recall) == ids(12, 15) + ids(17, 20)
}

test "a board that was found good can't be lost, and stays ready" {
  var line = line_with_good_sample()
  expect line.report_lost(7) fails :already_checked
  expect line.boards_with(:ready) == ids(1, 7)
  pass_boards(edit line, 10, 10)
  line.report_shipped(7)
}

test "a good result settles the boards before it that a lost reel end left in doubt" {
  var line = line_with_good_sample()
  pass_boards(edit line, 10, 11)
  expect line.report_board(12, 1, new_reels) == :fetch(11)
  line.report_lost(11)
  inspect_good(edit line, 12, 1, new_reels)
  expect line.boards_in_doubt() == [8, 9, 10]
  line.report_good(9)
  expect line.boards_in_doubt() == [10]
  expect line.boards_with(:ready) == ids(1, 9) + [12]
}
