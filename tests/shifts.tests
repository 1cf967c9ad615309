// Whole shifts on one machine, with 1,400 boards and a reel change every 50.

import sampler { Plan, Sampler }
import ./helpers { ids }

const all_boards: List<u64> = ids(0, 1399)

// One reel in five has its last four boards bad. The shift's last reel, number 27, is one of those.
fn is_bad(id: u64) -> Bool { id / 50 % 5 == 2 and id % 50 >= 46 }

// A line whose bad boards are known, and which ships all that's ready after each result.
type Shift {
  line: Sampler,
  bench: List<u64> = [],
  shipped: Set<u64> = Set(),
  // The boards that any defect has named.
  named: Set<u64> = Set(),
  // The boards that are dropped if they reach the bench.
  doomed: Set<u64> = Set(),
}

fn Shift.check(edit self, id: u64) {
  is_lost = @bench.has(id) and @doomed.has(id)
  @bench.retain(other => other != id)
  if is_lost {
    @line.report_lost(id)
  } else if is_bad(id) {
    named = @line.report_defect(id)
    expect not named.any(other => @shipped.has(other))
    @named.extend(named)
  } else {
    @line.report_good(id)
  }

  for ready in @line.boards_with(:ready) {
    @line.report_shipped(ready)
    @shipped.add(ready)
  }
}

// Results come back only when the bench is full, and the newest may come first.
fn Shift.make(edit self, id: u64, is_newest_first: Bool) {
  loop {
    match @line.report_board(id, 1, [10, 100 + id / 50]) {
      :pause => @check(@bench[if is_newest_first and id % 7 > 0 { @bench.size - 1 } else { 0 }])
      :fetch(last) => @bench.push(last)
      :inspect => return @bench.push(id)
      :pass => return
    }
  }
}

// A defect on one held board can hold others, so this carries on until there are none.
fn Shift.check_all_held(edit self) {
  while not @line.boards_with(:held).is_empty() {
    for held in @line.boards_with(:held) { @check(held) }
  }
}

// Empties the bench, stops the machine, and checks any board that this fetches.
fn Shift.finish(edit self) {
  while @bench.first() is some(id) { @check(copy id) }
  if @line.report_stop(1) is :fetch(last) { @check(last) }
}

test "no board from a bad reel end gets away, wherever the samples fall" {
  plan = Plan { required_streak: each(1..=12), sample_interval: each(5, 10), bench_capacity: 1 }
  var shift = Shift { line: Sampler.new(plan) }
  for id in all_boards { shift.make(id, is_newest_first: false) }
  shift.finish()
  for id in all_boards {
    if is_bad(id) { expect shift.named.has(id) }
  }
}

test "no board from a bad reel end ships, no shipped board is named, and every sound one ships" {
  plan = Plan {
    required_streak: each(1, 2, 7),
    sample_interval: each(5, 10),
    bench_capacity: each(1, 3),
  }

  is_newest_first = each(true, false)
  var shift = Shift { line: Sampler.new(plan) }
  for id in all_boards {
    shift.make(id, is_newest_first)
    if id % 100 == 20 {
      for held in shift.line.boards_with(:held) { shift.check(held) }
    }
  }

  shift.finish()
  for held in shift.line.boards_with(:held) { shift.check(held) }
  for id in all_boards { expect shift.shipped.has(id) == not is_bad(id) }
}

test "when checks are lost too, no bad or lost board ships, and every other one does" {
  plan = Plan { required_streak: each(1, 2, 7), sample_interval: 5, bench_capacity: each(1, 3) }
  one_in = u64(each(3, 11, 101))
  doomed = Set.of(all_boards.filter(id => id % one_in == 0))
  var shift = Shift { line: Sampler.new(plan), doomed }
  checks_held_early = each(false, true)
  for id in all_boards {
    shift.make(id, is_newest_first: true)
    if checks_held_early and id % 100 == 20 { shift.check_all_held() }
  }

  shift.finish()
  shift.check_all_held()

  // A board is left waiting only if a later one from its reel was lost, or it's behind such a
  // board.
  lost = shift.line.boards_with(:lost)
  expect not lost.is_empty()
  while shift.line.boards_with(:waiting).first() is some(id) {
    expect lost.any(other => other > id and other / 50 == id / 50)
    shift.check(id)
    shift.check_all_held()
  }

  for id in all_boards {
    expect shift.shipped.has(id) == not (is_bad(id) or lost.has(id))
  }
}
