// Compares the library with a slow model, which keeps no counters and works out each answer from
// the whole record of the line.

import random
import sampler { Instruction, Plan, Sampler, Standing, StopInstruction }

const machines = 3

// The model knows a board by its position. Its id is scrambled, so that the two can't be confused.
fn id_of(at: Int) -> u64 { u64(at + 1) *% 0x9e37_79b9_7f4a_7c15 }

data Made {
  machine: u64,
  reels: List<u64>,
  was_sampled: Bool,
  was_fetched: Bool = false,
  is_good: Bool = false,
  has_shipped: Bool = false,
  // How many boards had been made when this one was reported defective, or lost.
  defect_reported_at: Int? = none,
  loss_reported_at: Int? = none,
}

// A defect, and the ids in its list.
data Hold { defect: Int, listed: List<u64> }

type Model { plan: Plan, boards: List<Made> = [], open_holds: List<Hold> = [] }

fn Made.is_lost(self) -> Bool {
  @loss_reported_at is not none and @defect_reported_at is none
}

fn Made.has_result(self) -> Bool { @is_good or @is_lost() or @defect_reported_at is not none }

fn Made.is_on_bench(self) -> Bool { (@was_sampled or @was_fetched) and not @has_result() }

fn has_same_reels(a: [u64], b: [u64]) -> Bool { a.all(x => b.has(x)) and b.all(x => a.has(x)) }

// Returns a machine's boards since it last changed reels, or had a defect reported against it or
// its reels.
fn Model.boards_since_upset(self, machine: u64, reels: [u64]) -> List<Made> {
  var start = 0
  for at, board in @boards {
    if board.machine == machine and not has_same_reels(board.reels, reels) {
      start = max(start, at + 1)
    }

    is_related = board.machine == machine or board.reels.any(reel => reels.has(reel))
    if is_related and board.defect_reported_at is some(reported) { start = max(start, reported) }
  }

  @boards[start..].filter(board => board.machine == machine)
}

// Enough of those boards in a row are good, and none before them is still without a result.
fn Model.has_streak(self, machine: u64, reels: [u64]) -> Bool {
  recent = @boards_since_upset(machine, reels)
  for first, board in recent {
    streak = recent[first..].first_items(@plan.required_streak)
    if streak.count(other => other.is_good) == @plan.required_streak { return true }
    if not board.has_result() { return false }
  }

  false
}

// One of the machine's boards has been reported lost since it last made one.
fn Model.has_new_loss(self, machine: u64) -> Bool {
  last = @boards.find_last_where(board => board.machine == machine) else return false
  @boards.any(board => {
    board.machine == machine and board.loss_reported_at is some(reported) and reported > last
  })
}

fn Model.is_relaxed(self, machine: u64) -> Bool {
  @boards.last_where(board => board.machine == machine) is some(last)
    and @has_streak(machine, last.reels)
}

// Returns the machine's last board, if that was passed, has no result and hasn't been fetched.
fn Model.last_off_to_check(self, machine: u64) -> Int? {
  at = try @boards.find_last_where(board => board.machine == machine)
  last = @boards[at]
  if last.was_sampled or last.has_result() or last.was_fetched { none } else { at }
}

fn Model.fetch(edit self, id: u64) {
  for at, edit board in @boards {
    if id_of(at) == id { board.was_fetched = true }
  }
}

fn Model.bench(self) -> List<Int> {
  var positions = List<Int>()
  for at, board in @boards {
    if board.is_on_bench() { positions.push(at) }
  }

  positions
}

fn Model.is_bench_full(self) -> Bool {
  @boards.count(board => board.is_on_bench()) == @plan.bench_capacity
}

fn Model.stop_instruction(self, machine: u64) -> StopInstruction {
  at = @last_off_to_check(machine) else return :nothing_to_fetch
  if @is_bench_full() { :pause } else { :fetch(id_of(at)) }
}

fn Model.instruction(self, machine: u64, reels: [u64]) -> Instruction {
  if @is_bench_full() { return :pause }

  if @last_off_to_check(machine) is some(at) and not has_same_reels(@boards[at].reels, reels) {
    return :fetch(id_of(at))
  }

  if not @has_streak(machine, reels) or @has_new_loss(machine) { return :inspect }

  recent = @boards_since_upset(machine, reels)
  is_due = not recent.last_items(@plan.sample_interval - 1).any(board => board.was_sampled)
  if is_due { :inspect } else { :pass }
}

// Returns the boards that aren't known to be good, of those from one source since its last good
// check before the defect.
fn Model.unvouched(self, defect: Int, is_from_source: fn(Made) -> Bool) -> List<Int> {
  var positions = List<Int>()
  for at, board in @boards {
    if not is_from_source(board) { continue }
    if not board.is_good { positions.push(at) } else if at < defect { positions.clear() }
  }

  positions
}

// Returns the list that a defect on this board gives.
fn Model.named_by(self, defect: Int) -> List<u64> {
  origin = @boards[defect]
  var positions = @unvouched(defect, board => board.machine == origin.machine)
  for reel in origin.reels {
    positions.append(@unvouched(defect, board => board.reels.has(reel)))
  }

  positions.sort()
  positions.dedup()
  positions.map(id_of)
}

fn Model.holds_on(self, at: Int) -> List<u64> {
  if @boards[at].has_result() { return [] }
  holds = @open_holds.filter(hold => hold.listed.has(id_of(at)))
  holds.map(hold => hold.defect).sorted().map(id_of)
}

fn Model.ids_where(self, is_wanted: fn(Int) -> Bool) -> List<u64> {
  var ids = List<u64>()
  for at in 0..@boards.size {
    if is_wanted(at) { ids.push(id_of(at)) }
  }

  ids
}

fn Model.source_clears(
  self,
  at: Int,
  is_in_doubt: [Bool],
  is_from_source: fn(Made) -> Bool,
) -> Bool {
  for other, board in @boards {
    if not is_from_source(board) { continue }
    if is_in_doubt[other] { return false }
    if other > at and board.is_good { return true }
  }

  false
}

fn Model.is_held(self, at: Int) -> Bool {
  not @boards[at].has_shipped and not @holds_on(at).is_empty()
}

fn Model.is_in_doubt(self, at: Int) -> Bool {
  board = @boards[at]
  if board.has_shipped or board.has_result() { return false }

  later = @boards[at + 1..]
  @is_held(at)
    or board.is_on_bench()
    or not later.any(other => other.is_good and other.machine == board.machine)
    or board.reels.any(reel => not later.any(other => other.is_good and other.reels.has(reel)))
}

fn Model.doubts(self) -> List<Bool> { List.filled_by(@boards.size, at => @is_in_doubt(at)) }

fn Model.standing(self, at: Int, is_in_doubt: [Bool]) -> Standing {
  board = @boards[at]
  if board.defect_reported_at is not none { return :defective }
  if board.is_lost() { return :lost }
  if board.has_shipped {
    return if @holds_on(at).is_empty() { :shipped } else { :recall }
  }

  if @is_held(at) { return :held }
  if board.is_on_bench() { return :on_bench }

  is_cleared = @source_clears(at, is_in_doubt, other => other.machine == board.machine)
    and board.reels.all(reel => @source_clears(at, is_in_doubt, other => other.reels.has(reel)))
  if board.is_good or is_cleared { :ready } else { :waiting }
}

// The library and the model, side by side. Each method takes one step in both, and compares them.
type Pair { line: Sampler, model: Model }

fn Pair.new(plan: Plan) -> Pair { Pair { line: Sampler.new(plan), model: Model { plan } } }

fn Pair.compare_relaxed(self) {
  // The last of these never makes a board.
  for machine in 0..=machines {
    expect @line.is_relaxed(u64(machine)) == @model.is_relaxed(u64(machine))
  }
}

fn Pair.compare_boards(self) {
  is_in_doubt = @model.doubts()
  standings = List.filled_by(@model.boards.size, at => @model.standing(at, is_in_doubt))
  for at, standing in standings {
    expect @line.holds_on(id_of(at)) == @model.holds_on(at)
    expect @line.standing(id_of(at)) == standing
  }

  for standing in Standing.all {
    expect @line.boards_with(standing) == @model.ids_where(at => standings[at] == standing)
  }

  in_doubt = @line.boards_in_doubt()
  expect in_doubt == @model.ids_where(at => is_in_doubt[at])
  if in_doubt.is_empty() { expect @line.boards_with(:waiting) == [] }

  // Whatever the rule for clearing is, a defect on a board in doubt mustn't name a ready one.
  ready = Set.of(@line.boards_with(:ready))
  for at in 0..@model.boards.size {
    if is_in_doubt[at] { expect not @model.named_by(at).any(id => ready.has(id)) }
  }

  expect @line.holds_on(id_of(@model.boards.size)) fails :unknown_board
  expect @line.standing(id_of(@model.boards.size)) fails :unknown_board
}

fn Pair.make(edit self, machine: u64, reels: [u64]) -> Instruction {
  expected = @model.instruction(machine, reels)
  expect @line.is_paused() == (expected == :pause)
  expect @line.report_board(id_of(@model.boards.size), machine, reels) == expected
  match expected {
    :pause => {}
    :fetch(id) => @model.fetch(id)
    :pass | :inspect => {
      @model.boards.push(Made { machine, reels, was_sampled: expected == :inspect })
    }
  }

  @compare_relaxed()
  expected
}

fn Pair.stop(edit self, machine: u64) {
  expected = @model.stop_instruction(machine)
  expect @line.report_stop(machine) == expected
  if expected is :fetch(id) { @model.fetch(id) }
  expect @line.is_paused() == @model.is_bench_full()
  @compare_relaxed()
}

// Reports a board's id again, with reels that would be a change if the report were accepted.
fn Pair.repeat(edit self, at: Int) {
  board = @model.boards.get(at) else return
  expect @line.report_board(id_of(at), board.machine, [99]) fails :duplicate_board
  @compare_relaxed()
}

fn Pair.check(edit self, at: Int, is_good: Bool) {
  id = id_of(at)
  if at >= @model.boards.size {
    expect @line.report_good(id) fails :unknown_board
    expect @line.report_defect(id) fails :unknown_board
  } else if @model.boards[at].defect_reported_at is not none {
    expect @line.report_good(id) fails :already_checked
    expect @line.report_defect(id) fails :already_checked
  } else if not is_good {
    @model.boards[at].is_good = false
    @model.boards[at].defect_reported_at = @model.boards.size
    listed = @model.named_by(at)
    expect @line.report_defect(id) == listed
    @model.open_holds.push(Hold { defect: at, listed })
  } else if @model.boards[at].has_result() {
    expect @line.report_good(id) fails :already_checked
  } else {
    @model.boards[at].is_good = true
    @line.report_good(id)
  }

  @compare_relaxed()
}

fn Pair.lose(edit self, at: Int) {
  id = id_of(at)
  if at >= @model.boards.size {
    expect @line.report_lost(id) fails :unknown_board
  } else if @model.boards[at].has_result() {
    expect @line.report_lost(id) fails :already_checked
  } else if @model.boards[at].has_shipped {
    expect @line.report_lost(id) fails :not_on_bench
  } else {
    @model.boards[at].loss_reported_at = @model.boards.size
    @line.report_lost(id)
  }

  expect @line.is_paused() == @model.is_bench_full()
  @compare_relaxed()
}

fn Pair.release(edit self, at: Int) {
  id = id_of(at)
  if at >= @model.boards.size {
    expect @line.release_hold(id) fails :unknown_board
  } else if not @model.open_holds.any(hold => hold.defect == at) {
    expect @line.release_hold(id) fails :no_open_hold
  } else {
    expect @line.release_hold(id) == @model.ids_where(board => @model.holds_on(board) == [id])
    @model.open_holds.retain(hold => hold.defect != at)
  }

  @compare_relaxed()
}

fn Pair.ship(edit self, at: Int) {
  id = id_of(at)
  if at >= @model.boards.size {
    expect @line.report_shipped(id) fails :unknown_board
  } else if @model.boards[at].has_shipped {
    expect @line.report_shipped(id) fails :already_shipped
  } else if @model.standing(at, @model.doubts()) != :ready {
    expect @line.report_shipped(id) fails :not_ready
  } else {
    @model.boards[at].has_shipped = true
    @line.report_shipped(id)
  }

  @compare_relaxed()
}

type Small = Int where 1 <= it <= 3
type Id = u64 where it < machines
type Age = Int where 0 <= it <= 6

type Step =
  | make(Id)
  | load(Id, List<Id>)
  | stop(Id)
  | good(Age)
  | defect(Age)
  | lose(Age)
  | repeat(Age)
  | release(Age)
  | ship(Age)

test "any short sequence of reports agrees with the model" (
  required_streak: Small,
  sample_interval: Small,
  bench_capacity: Small,
  steps: List<Step>,
) {
  var pair = Pair.new(Plan { required_streak, sample_interval, bench_capacity })
  var loaded = List.filled(machines, List<u64>())
  for step in steps {
    match step {
      :make(machine) => _ = pair.make(machine, loaded[Int(machine)])
      :load(machine, reels) => loaded[Int(machine)] = reels.map(reel => u64(reel))
      :stop(machine) => pair.stop(machine)
      :good(age) => pair.check(max(pair.model.boards.size - age, 0), true)
      :defect(age) => pair.check(max(pair.model.boards.size - age, 0), false)
      :lose(age) => pair.lose(max(pair.model.boards.size - age, 0))
      :repeat(age) => pair.repeat(max(pair.model.boards.size - age, 0))
      :ship(age) => pair.ship(max(pair.model.boards.size - age, 0))
      :release(age) => pair.release(max(pair.model.boards.size - age, 0))
    }

    pair.compare_boards()
  }
}

// Generated steps are too busy for many streaks to finish, so here upsets are rare.
test "a long, mostly quiet shift agrees with the model" {
  var rng = random.new(u64(each(0..40)))
  plan = Plan {
    required_streak: 1 + rng.below(5),
    sample_interval: 2 + rng.below(5),
    bench_capacity: 1 + rng.below(8),
  }

  var pair = Pair.new(plan), loaded = List.filled(machines, List<u64>()), passes = 0
  has_losses = each(false, true)
  for _ in 0..1000 {
    if has_losses and rng.below(15) == 0 and rng.choice(pair.model.bench()) is some(at) {
      pair.lose(at)
    }

    if has_losses and rng.below(30) == 0 {
      pair.lose(max(pair.model.boards.size - rng.below(20), 0))
    }

    machine = rng.below(machines)
    match rng.below(100) {
      0..=2 => loaded[machine] = List.filled_by(rng.below(4), _ => u64(rng.below(8)))
      3..=5 => pair.check(rng.below(pair.model.boards.size + 1), rng.below(3) > 0)
      6..=49 => if rng.choice(pair.model.bench()) is some(at) { pair.check(at, rng.below(25) > 0) }
      50 => pair.repeat(rng.below(pair.model.boards.size + 1))
      51..=53 => pair.stop(u64(machine))
      else => if pair.make(u64(machine), loaded[machine]) == :pass { passes += 1 }
    }
  }

  pair.compare_boards()

  expect passes > 20
  expect pair.model.boards.any(board => board.was_fetched)
  expect pair.model.boards.any(board => board.is_lost()) == has_losses
}

// A shift that's short enough to compare every board after every step, and whose holds are mostly
// released. Its machines share four reels, so one's hold often bears on another.
test "a shift with holds, releases and shipments agrees with the model" {
  var rng = random.new(u64(each(0..60)))
  plan = Plan {
    required_streak: 1 + rng.below(2),
    sample_interval: 2 + rng.below(4),
    bench_capacity: 1 + rng.below(5),
  }

  var pair = Pair.new(plan), loaded = List.filled(machines, List<u64>())
  has_losses = each(false, true)
  for _ in 0..200 {
    if has_losses and rng.below(8) == 0 {
      pair.lose(rng.choice(pair.model.bench()) else rng.below(pair.model.boards.size + 1))
      pair.compare_boards()
    }

    if has_losses and rng.below(8) == 0 {
      pair.lose(rng.below(pair.model.boards.size + 1))
      pair.compare_boards()
    }

    machine = rng.below(machines)
    any_board = rng.below(pair.model.boards.size + 1)
    match rng.below(125) {
      0..=7 => loaded[machine] = List.filled_by(rng.below(3), _ => u64(rng.below(4)))
      8..=13 => pair.check(any_board, rng.below(2) == 0)
      14..=39 => if rng.choice(pair.model.bench()) is some(at) { pair.check(at, rng.below(12) > 0) }
      40..=44 => pair.release(rng.choice(pair.model.open_holds)?.defect else any_board)
      45..=47 => pair.stop(u64(machine))
      48..=72 => pair.ship(any_board)
      else => _ = pair.make(u64(machine), loaded[machine])
    }

    pair.compare_boards()
  }
}
