// Boards in doubt, and the boards that wait behind them.

import sampler { Sampler }
import ./helpers {
  ids, inspect_good, line_at_reel_change, line_with_good_sample, line_with_sample_out, new_reels,
  pass_boards, reels, run_new_reel,
}

test "a good sample clears nothing while an earlier one is still out" {
  var line = line_with_sample_out()
  pass_boards(edit line, 10, 11)
  inspect_good(edit line, 12)
  expect line.boards_with(:ready) == [1, 2, 12]
  line.report_good(7)
  expect line.boards_with(:ready) == ids(1, 12)
}

test "the end of a reel waits for its last-off check" {
  var line = line_with_sample_out()
  line.report_good(7)
  expect line.report_board(10, 1, new_reels) == :fetch(9)
  inspect_good(edit line, 10, with_reels: new_reels)
  expect line.standing(8) == :waiting
  line.report_good(9)
  expect line.boards_with(:ready) == ids(1, 10)
}

test "held boards keep later ones waiting until they're released" {
  var line = line_with_sample_out()
  _ = line.report_defect(7)
  inspect_good(edit line, 10)
  inspect_good(edit line, 11)
  pass_boards(edit line, 12, 15)
  inspect_good(edit line, 16)
  expect line.boards_with(:waiting) == ids(12, 15)
  expect line.release_hold(7) == [3, 4, 5, 6, 8, 9]
  expect line.boards_with(:ready) == ids(1, 6) + ids(8, 16)
}

test "another machine's unchecked last board keeps boards from the same reel waiting" {
  var line = line_with_sample_out()
  line.report_good(7)
  inspect_good(edit line, 101, 2, [20])
  inspect_good(edit line, 102, 2, [20])
  pass_boards(edit line, 103, 106, 2, [20])
  inspect_good(edit line, 107, 2, [20])
  expect line.boards_with(:waiting) == [8, 9] + ids(103, 106)
  expect line.report_stop(1) == :fetch(9)
  expect line.standing(103) == :waiting
  line.report_good(9)
  expect line.boards_with(:ready) == ids(1, 9) + ids(101, 107)
}

test "a released board from a spent reel waits until it's checked, or the reel is" {
  var line = line_with_sample_out()
  _ = line.report_defect(7)
  _ = line.release_hold(7)
  expect line.report_board(10, 1, new_reels) == :fetch(9)
  _ = line.report_defect(9)
  _ = line.release_hold(9)
  inspect_good(edit line, 10, with_reels: new_reels)
  expect line.boards_with(:waiting) == [3, 4, 5, 6, 8]

  line.report_good(4)
  expect line.boards_with(:ready) == [1, 2, 3, 4, 10]
  inspect_good(edit line, 11, 2, [20])
  expect line.boards_with(:ready) == [1, 2, 3, 4, 5, 6, 8, 10, 11]
}

test "a released board from a spent reel keeps later ones waiting until it's checked" {
  var line = line_at_reel_change()
  expect line.report_defect(9) == [8, 9]
  run_new_reel(edit line)
  expect line.release_hold(9) == [8]
  expect line.boards_in_doubt() == [8]
  expect line.boards_with(:waiting) == [8] + ids(12, 15)
  line.report_good(8)
  expect line.boards_with(:ready) == ids(1, 8) + ids(10, 16)
  expect line.boards_in_doubt() == []
}

test "a good check that's overruled clears nothing, but an earlier one still does" {
  var line = line_with_sample_out()
  line.report_good(7)
  line.report_good(4)
  expect line.standing(5) == :ready
  _ = line.report_defect(7)
  expect line.release_hold(7) == [5, 6, 8, 9]
  expect line.standing(3) == :ready and line.standing(5) == :waiting
}

test "a board waits on a reel that moved to another machine, across a long break" {
  idle = u64(each(990..=995)) + each(0, 1000, 2500)
  var line = line_with_sample_out()
  line.report_good(7)
  line.report_good(9)
  for id in 1000..1000 + idle {
    if line.report_board(id, 2, [30]) == :inspect { line.report_good(id) }
  }

  // Board 8 is cleared by 9, which comes before the board that's now on the bench.
  expect line.report_board(10, 3, [20]) == :inspect
  expect line.standing(8) == :ready
  _ = line.report_defect(9)
  expect line.release_hold(9) == [8, 10]
  inspect_good(edit line, 11, with_reels: [10])
  expect line.standing(6) == :ready and line.standing(8) == :waiting
  line.report_good(10)
  expect line.standing(8) == :ready
}

test "the boards in doubt show what an idle machine is keeping others waiting for" {
  var line = line_with_sample_out()
  line.report_good(7)
  for id in ids(101, 1102) {
    if line.report_board(id, 2, [20]) == :inspect { line.report_good(id) }
  }

  expect line.boards_with(:waiting).size == 2 + 800
  expect line.boards_with(:held) == [] and line.boards_with(:on_bench) == []
  expect line.boards_in_doubt() == [8, 9]
  expect line.report_stop(1) == :fetch(9)
  line.report_good(9)
  expect line.boards_in_doubt() == [] and line.boards_with(:waiting) == []
}

// Machine 2 shares reel 20, and has made 101 to 107 between machine 1's boards 9 and 10. Every
// check so far was good, and 12 is on the bench.
fn line_with_shared_reel() -> Sampler {
  var line = line_with_sample_out()
  line.report_good(7)
  inspect_good(edit line, 101, 2, [20])
  inspect_good(edit line, 102, 2, [20])
  pass_boards(edit line, 103, 106, 2, [20])
  inspect_good(edit line, 107, 2, [20])
  expect line.boards_in_doubt() == [8, 9]
  pass_boards(edit line, 10, 11)
  expect line.report_board(12, 1, reels) == :inspect
  line
}

test "boards from a shared reel wait until the other machine's earlier ones are out of doubt" {
  var line = line_with_shared_reel()
  expect line.boards_in_doubt() == ids(8, 12)
  expect line.boards_with(:ready) == ids(1, 7) + [101, 102, 107]
  expect line.report_shipped(103) fails :not_ready
  line.report_good(12)
  expect line.boards_with(:ready) == ids(1, 9) + ids(101, 107) + ids(10, 12)
  expect line.boards_in_doubt() == []
}

test "a fault in one machine recalls nothing from another that shares its reel" {
  var line = line_with_shared_reel()
  for id in line.boards_with(:ready) { line.report_shipped(id) }
  expect line.report_defect(12) == ids(8, 12)
  expect line.report_defect(9) == [8, 9] + ids(103, 106) + ids(10, 12)
  expect line.boards_with(:recall) == []
  expect line.boards_with(:held) == [8] + ids(103, 106) + [10, 11]
  expect line.boards_in_doubt() == line.boards_with(:held)
}

test "a board that only waits behind another stops no shipment, so its defect can recall" {
  var line = line_with_shared_reel()
  inspect_good(edit line, 108, 2, [30])
  inspect_good(edit line, 109, 2, [30])
  pass_boards(edit line, 110, 113, 2, [30])
  inspect_good(edit line, 114, 2, [30])
  expect line.standing(103) == :waiting and line.boards_in_doubt() == ids(8, 12)
  for id in ids(110, 113) { line.report_shipped(id) }

  expect line.report_defect(9).has(103) and line.boards_with(:recall) == []
  _ = line.report_defect(103)
  expect line.boards_with(:recall) == ids(110, 113)
}

test "boards that wait behind two machines' are ready once both are settled, in either order" {
  var line = line_with_good_sample()
  for id in ids(101, 102) { inspect_good(edit line, id, 2, [30]) }
  pass_boards(edit line, 103, 103, 2, [30])
  for id in ids(201, 202) { inspect_good(edit line, id, 3, [20, 30]) }
  pass_boards(edit line, 203, 206, 3, [20, 30])
  inspect_good(edit line, 207, 3, [20, 30])
  expect line.boards_in_doubt() == [8, 9, 103]

  if each(true, false) {
    line.report_good(9)
    expect line.boards_with(:waiting) == [103] + ids(203, 206)
    line.report_lost(103)
  } else {
    line.report_lost(103)
    expect line.boards_with(:waiting) == [8, 9] + ids(203, 206)
    line.report_good(9)
  }

  expect line.boards_in_doubt() == []
  expect line.boards_with(:ready) == ids(1, 9) + [101, 102] + ids(201, 207)
}

test "a hold through one reel makes ready boards from another wait, until it's released" {
  var line = line_with_good_sample()
  inspect_good(edit line, 201, 3, [10])
  pass_boards(edit line, 10, 11)
  inspect_good(edit line, 12)
  for id in ids(101, 102) { inspect_good(edit line, id, 2, [20]) }
  pass_boards(edit line, 103, 106, 2, [20])
  inspect_good(edit line, 107, 2, [20])
  expect line.boards_with(:ready) == ids(1, 9) + [201] + ids(10, 12) + ids(101, 107)

  expect line.report_defect(201) == [8, 9, 201, 10, 11]
  expect line.boards_with(:held) == ids(8, 11)
  expect line.boards_with(:waiting) == ids(103, 106)
  expect line.is_relaxed(2)
  expect line.release_hold(201) == ids(8, 11)
  expect line.boards_with(:ready) == ids(1, 12) + ids(101, 107)
}

test "machine 10 isn't reel 10, and boards in doubt are in production order whatever their ids" {
  var line = line_with_good_sample()
  extremes: List<u64> = [18_446_744_073_709_551_615, 0]
  for id in extremes { expect line.report_board(id, 10, []) == :inspect }
  expect line.boards_in_doubt() == [8, 9] + extremes

  for id in extremes { line.report_good(id) }
  pass_boards(edit line, 50, 53, 10, [])
  inspect_good(edit line, 54, 10, [])
  expect line.boards_with(:waiting) == [8, 9]
  expect line.boards_with(:ready) == ids(1, 7) + extremes + ids(50, 54)
}

test "a good check settles its machine's boards from before a long break" {
  var line = line_with_good_sample()
  for id in ids(1001, 3502) {
    if line.report_board(id, 2, [30]) == :inspect { line.report_good(id) }
  }

  expect line.boards_in_doubt() == [8, 9]
  pass_boards(edit line, 10, 11)
  inspect_good(edit line, 12)
  expect line.boards_in_doubt() == []
  expect line.boards_with(:ready) == ids(1, 9) + ids(1001, 3502) + ids(10, 12)
}
