test "a plan needs a bench" {
  expect Sampler.new(Plan { bench_capacity: each(0, -1) }) fails :bench_capacity
}

test "a full bench pauses the line until either kind of result makes room" {
  var line = Sampler.new(Plan { bench_capacity: 2 })
  expect line.report_board(1) == :inspect
  expect not line.is_paused()
  expect line.report_board(2) == :inspect
  expect line.is_paused()
  expect line.report_board(3) == :pause
  expect line.report_good(3) fails :unknown_board

  if each(true, false) { line.report_good(2) } else { line.report_defect(2) }
  expect line.report_board(3) == :inspect
  expect line.report_board(4) == :pause
}

test "a repeated or unknown report is refused, and makes no room on the bench" {
  var line = Sampler.new(Plan { bench_capacity: 3 })
  for id in 1..=3 { _ = line.report_board(u64(id)) }
  line.report_good(1)
  line.report_defect(2)
  for id in 4..=5 { _ = line.report_board(u64(id)) }

  expect line.report_board(3) fails :duplicate_board
  expect line.report_good(1) fails :already_checked
  expect line.report_good(2) fails :already_checked
  expect line.report_defect(2) fails :already_checked
  expect line.report_defect(9) fails :unknown_board
  expect line.is_paused()
}

test "a defect overrules a good result, without making room twice" {
  var line = Sampler.new(Plan { bench_capacity: 1 })
  _ = line.report_board(1)
  line.report_good(1)
  _ = line.report_board(2)
  line.report_defect(1)
  expect line.is_paused()
}
