// A line that relaxes after 3 good boards, and then inspects one board in 4.
fn new_line(bench_capacity: Int = 100) -> Sampler {
  Sampler.new(Plan { required_streak: 3, sample_interval: 4, bench_capacity })
}

// Reports the boards from `first` to `last`. Returns a character for each: I for inspect, a dot for
// pass, and P for pause. A fetch adds an F, and the board is then reported again.
fn Sampler.make(edit self, first: u64, last: u64, machine: u64 = 1, reels: [u64] = []) -> Text {
  var instructions = ""
  for id in first..=last {
    instruction = @report_board(id, machine, reels)
    instructions.add(letter(instruction))
    if instruction is :fetch(_) { instructions.add(letter(@report_board(id, machine, reels))) }
  }

  instructions
}

table letter(instruction: Instruction) -> Str {
  :inspect  => "I"
  :pass     => "."
  :pause    => "P"
  :fetch(_) => "F"
}

fn Sampler.approve(edit self, ids: [u64]) {
  for id in ids { @report_good(id) }
}

// A line whose machine 1 has just relaxed, after boards 1 to 3.
fn relaxed_line(bench_capacity: Int = 100, reels: [u64] = []) -> Sampler {
  var line = new_line(bench_capacity)
  for id in 1..=3 {
    expect line.make(u64(id), u64(id), reels: reels) == "I"
    line.report_good(u64(id))
  }

  line
}

test "each number in a plan has to be at least 1" {
  bad = each(0, -1, Int.min_value())
  plan = Plan { required_streak: 1, sample_interval: 1, bench_capacity: 1 }
  expect Sampler.new(Plan { ..plan, required_streak: bad }) fails :required_streak
  expect Sampler.new(Plan { ..plan, sample_interval: bad }) fails :sample_interval
  expect Sampler.new(Plan { ..plan, bench_capacity: bad }) fails :bench_capacity
}

test "a full bench pauses the line until either kind of result makes room" {
  var line = new_line(bench_capacity: 2)
  expect line.report_board(1, 1, []) == :inspect
  expect not line.is_paused()
  expect line.report_board(2, 1, []) == :inspect
  expect line.is_paused()
  expect line.report_board(3, 1, []) == :pause
  expect line.report_good(3) fails :unknown_board

  if each(true, false) { line.report_good(2) } else { _ = line.report_defect(2) }
  expect line.report_board(3, 1, []) == :inspect
  expect line.report_board(4, 1, []) == :pause
}

test "a repeated or unknown report is refused, and makes no room on the bench" {
  var line = new_line(bench_capacity: 3)
  for id in 1..=3 { _ = line.report_board(u64(id), 1, []) }
  line.report_good(1)
  _ = line.report_defect(2)
  for id in 4..=5 { _ = line.report_board(u64(id), 1, []) }

  expect line.report_board(3, 1, []) fails :duplicate_board
  expect line.report_good(1) fails :already_checked
  expect line.report_good(2) fails :already_checked
  expect line.report_defect(2) fails :already_checked
  expect line.report_defect(9) fails :unknown_board
  expect line.is_paused()
}

test "a defect overrules a good result, without making room twice" {
  var line = new_line(bench_capacity: 1)
  _ = line.report_board(1, 1, [])
  line.report_good(1)
  _ = line.report_board(2, 1, [])
  _ = line.report_defect(1)
  expect line.is_paused()
}

test "after a clean streak, one board in each interval is inspected" {
  var line = relaxed_line()
  expect line.is_relaxed(1)
  expect line.make(4, 15) == "...I...I...I"
}

test "a good result for a board that passed doesn't put off the next sample" {
  var line = relaxed_line()
  expect line.make(4, 5) == ".."
  line.report_good(5)
  expect line.make(6, 7) == ".I"
}

test "an interval of 1 inspects every board" {
  var line = Sampler.new(Plan { required_streak: 1, sample_interval: 1, bench_capacity: 9 })
  _ = line.make(1, 1)
  line.report_good(1)
  expect line.make(2, 4) == "III"
}

test "a result that's still out holds up the streak" {
  var line = new_line()
  expect line.make(1, 6) == "IIIIII"
  line.approve([6, 5, 4, 3, 1])
  expect line.make(7, 7) == "I"
  line.report_good(2)
  expect line.make(8, 11) == "...I"
}

test "good results that arrive in a row aren't a streak if a defect was made between them" {
  var line = new_line()
  _ = line.make(1, 4)
  _ = line.report_defect(2)
  line.approve([1, 3, 4])
  expect not line.is_relaxed(1)
}

test "a defect, however late, needs a whole new streak" {
  var line = relaxed_line()
  expect line.make(4, 19) == "...I...I...I...I"
  line.approve([11, 15, 19])

  // A sample, a board that passed, and one that was found good.
  _ = line.report_defect(each(7, 5, 2))
  expect line.make(20, 23) == "IIII"
  line.approve([20, 21])
  expect not line.is_relaxed(1)
  line.report_good(22)
  expect line.make(24, 27) == "...I"
}

test "each machine has its own streak" {
  var line = new_line()
  for id in 1..=6 { _ = line.make(u64(id), u64(id), machine: u64(id % 2)) }
  line.approve([1, 2, 3, 5])
  expect line.is_relaxed(1) and not line.is_relaxed(0) and not line.is_relaxed(99)
  _ = line.report_defect(4)
  expect line.make(7, 10) == "...I"
}

test "a sample that's due waits for the bench, and is then taken" {
  var line = relaxed_line(bench_capacity: 1)
  expect line.make(4, 6) == "..."
  expect line.make(7, 7, machine: 2) == "I"
  expect line.make(8, 8) == "P"
  expect line.make(8, 8) == "P"
  line.report_good(7)
  expect line.make(8, 9) == "IP"
}

test "a board that's paused when a defect comes in isn't held, but is inspected" {
  var line = relaxed_line(bench_capacity: 1)
  expect line.make(4, 8) == "...IP"
  expect line.report_defect(7) == [4, 5, 6, 7]
  expect line.make(8, 8) == "I"

  // It's the first board of the new streak.
  line.report_good(8)
  for id in [9, 10] {
    expect line.make(u64(id), u64(id)) == "I"
    line.report_good(u64(id))
  }

  expect line.is_relaxed(1)
}

test "a result for a board that passed makes no room on the bench" {
  var line = relaxed_line(bench_capacity: 1)
  expect line.make(4, 7) == "...I"
  line.report_good(4)
  _ = line.report_defect(5)
  expect line.is_paused()
}

test "replacing, adding or removing a reel needs a whole new streak" {
  var line = relaxed_line(reels: [10, 20])
  reels: List<u64> = each([10, 21], [10, 20, 30], [10], [])
  expect line.make(4, 7, reels: reels) == "IIII"
  line.approve([4, 5, 6])
  expect line.make(8, 11, reels: reels) == "...I"
}

test "the same reels in another order, or with one repeated, are no change" {
  var line = relaxed_line(reels: [10, 20])
  expect line.make(4, 4, reels: [20, 10, 20]) == "."
}

test "going back to earlier reels is a change too" {
  var line = relaxed_line(reels: [10])
  expect line.make(4, 4, reels: [11]) == "I"
  expect line.make(5, 5, reels: [10]) == "I"
}

test "late results from before a reel change don't count toward the new streak" {
  var line = new_line()
  _ = line.make(1, 3, reels: [10])
  _ = line.make(4, 5, reels: [11])
  line.approve([4, 5, 1, 2, 3])
  expect line.make(6, 6, reels: [11]) == "I"
}

test "a reel change that meets a full bench still tightens afterward" {
  var line = relaxed_line(bench_capacity: 1, reels: [10])
  expect line.make(4, 7, reels: [10]) == "...I"
  expect line.make(8, 8, reels: [11]) == "P"
  line.report_good(7)
  expect line.make(8, 8, reels: [11]) == "I"
}

test "a defect tightens another machine only if that has one of its reels" {
  var line = relaxed_line(reels: [2, 10])
  _ = line.make(4, 4, machine: 2, reels: [1, 11])  // Reel 1 isn't machine 1, nor reel 2 machine 2.
  _ = line.make(5, 5, machine: 3, reels: [10, 12])
  _ = line.report_defect(4)
  expect line.is_relaxed(1)
  _ = line.report_defect(5)
  expect not line.is_relaxed(1)
}

test "a defect holds its machine's boards from the last good check to the newest" {
  var line = relaxed_line()
  expect line.make(4, 13) == "...I...I.."
  _ = line.make(14, 14, machine: 2)
  line.report_good(7)
  expect line.report_defect(11) == [8, 9, 10, 11, 12, 13]
}

test "a check whose result is still out doesn't end the trace" {
  var line = relaxed_line()
  expect line.make(4, 11) == "...I...I"
  expect line.report_defect(11) == [4, 5, 6, 7, 8, 9, 10, 11]
}

test "a good check after the defect clears only its own board" {
  var line = relaxed_line()
  expect line.make(4, 12) == "...I...I."
  line.report_good(11)
  expect line.report_defect(7) == [4, 5, 6, 7, 8, 9, 10, 12]
}

test "with no good check yet, the trace goes back to the first board" {
  var line = new_line()
  _ = line.make(1, 3)
  expect line.report_defect(2) == [1, 2, 3]
}

test "a defect follows a reel back to the machine that it came from" {
  var line = relaxed_line(reels: [10, 20])
  expect line.make(4, 5, reels: [10, 20]) == ".."
  _ = line.make(6, 7, reels: [11, 20])
  line.report_good(6)  // This clears machine 1 and reel 20, but says nothing about reel 10.
  _ = line.make(8, 8, machine: 2, reels: [10])
  expect line.report_defect(8) == [4, 5, 8]
}

test "a defect follows a reel on to the machine that it went to" {
  var line = new_line()
  _ = line.make(1, 1, reels: [10])
  _ = line.make(2, 2, machine: 2, reels: [20])
  _ = line.make(3, 3, machine: 2, reels: [10])
  expect line.report_defect(1) == [1, 3]
}

test "a reel change doesn't clear the machine's earlier boards" {
  var line = relaxed_line(reels: [10])
  expect line.make(4, 5, reels: [10]) == ".."
  _ = line.make(6, 6, reels: [11])
  expect line.report_defect(6) == [4, 5, 6]
}

test "overruling a good check holds the boards that it had cleared" {
  var line = relaxed_line()
  expect line.make(4, 11) == "...I...I"
  line.report_good(7)
  expect line.report_defect(11) == [8, 9, 10, 11]
  expect line.report_defect(7) == [4, 5, 6, 7, 8, 9, 10, 11]
}

test "production order is the order of the reports, and not of the ids" {
  var line = new_line()
  for id in [50, 90, 70, 10] { _ = line.make(u64(id), u64(id)) }
  line.report_good(90)
  expect line.report_defect(10) == [70, 10]
}

test "a trace crosses a long break in either direction, wherever it ends" {
  // Machine 1 stands idle while machine 2 makes this many boards, and its reel then moves on.
  idle = u64(each(994, 995, 996, 1000, 1001, 1994, 1995, 1996, 3500))
  var line = relaxed_line(bench_capacity: 9999, reels: [10])
  expect line.make(4, 5, reels: [10]) == ".."
  _ = line.make(100, 99 + idle, machine: 2, reels: [20])
  _ = line.make(6, 6, machine: 3, reels: [10])
  expect line.report_defect(each(4, 6)) == [4, 5, 6]
}
