// Picks which circuit boards to inspect, and names the ones to hold after a defect. The line
// program reports boards and results, and works the scanners and gates itself.

pub module

// A panic would end the line program.
must not panic

import ./checks { LastChecks, last_checks_stay }
import ./clearance { Clearance, clearance_stays }
import ./history {
  Board, has_new_status, has_no_good_check, has_no_unchecked_reel_end, is_recorded, is_suspect,
  is_unchecked, needs_last_off_check, trace_suspects, was_fetched,
}
import ./positions { is_ascending }
import ./run {
  Run, all_passed, count_made, count_shows_streak, passes_since_sample, past_passes_stay,
  stretches_grow,
}
import ./setup { Setup }
import ./standing { cleared_board_is_not_last_off, is_cleared, is_in_doubt }
import ./stock { Stock, stock_stays }
import ./usage { Usage }

pub type BoardId = history.BoardId
pub type MachineId = setup.MachineId
pub type ReelId = setup.ReelId

// How closely to inspect. Each number has to be at least 1.
pub data Plan {
  // How many good boards a machine has to make in a row before its sampling relaxes.
  required_streak: Int,
  // A relaxed machine has one board in this many inspected.
  sample_interval: Int,
  // How many boards can be waiting for their results at once.
  bench_capacity: Int,
}

// The number in a plan that's less than 1.
pub type BadPlan = required_streak | sample_interval | bench_capacity

// What to do with a board.
pub type Instruction =
  // Let it go on without a check.
  | pass
  // Send it to the inspection bench.
  | inspect
  // Stop the line, since the bench is full. The board wasn't recorded, so report it again after a
  // result has made room.
  | pause
  // The reels have changed, so take this earlier board, the last off the old ones, to the bench.
  // The new board wasn't recorded, so report it again.
  | fetch(BoardId)

// What to do when a machine has stopped.
pub type StopInstruction =
  // It needs no last-off check.
  | nothing_to_fetch
  // Its last board needs a check, but the bench is full. Report the stop again after a result has
  // made room.
  | pause
  // Take this board, the last that it made, to the bench.
  | fetch(BoardId)

// Where a board stands. It has the first of these that fits it now, unless it's lost.
pub type Standing =
  // It was reported defective.
  | defective
  // It has shipped, and is under a hold.
  | recall
  // It has shipped.
  | shipped
  // It's under a hold.
  | held
  // It was inspected or fetched, and has no result.
  | on_bench
  // It was found good, or each of its sources clears it. A source does that when a later board from
  // it was found good, and none from it before that one is in doubt.
  | ready
  // It passed, and isn't cleared yet.
  | waiting
  // It was reported lost, and hasn't been reported defective since. This comes last so that the
  // others keep their numbers in C.
  | lost

// Why a report was refused. The sampler is left as it was.
pub type Refusal =
  // A board with this id was already recorded.
  | duplicate_board
  // No board with this id was recorded.
  | unknown_board
  // The board already has a result.
  | already_checked

// Why a loss was refused. The sampler is left as it was.
pub type LossRefusal =
  // No board with this id was recorded.
  | unknown_board
  // The board already has a result.
  | already_checked
  // The board has shipped. The name is from when only a board on the bench could be lost, and is
  // kept so that existing callers still compile.
  | not_on_bench

// Why a release was refused. The sampler is left as it was.
pub type ReleaseRefusal =
  // No board with this id was recorded.
  | unknown_board
  // The board wasn't reported defective, or its hold was already released.
  | no_open_hold

// Why a shipment was refused. The sampler is left as it was.
pub type ShipmentRefusal =
  // No board with this id was recorded.
  | unknown_board
  // The board has shipped, whatever its standing is now.
  | already_shipped
  // Its standing isn't `ready`.
  | not_ready

// The state of one line, with its one inspection bench.
pub type Sampler {
  // Each call that edits the sampler claims that this stays as it was.
  plan: Plan,
  boards: List<Board> = [],
  positions: Map<BoardId, Size> = Map(),
  usage: Usage = Usage.new(),
  runs: Map<MachineId, Run> = Map(),
  // The positions of the boards that are on the bench, held or not.
  bench: Set<Size> = Set(),
  last_checks: LastChecks = LastChecks.new(),
  // Sampling never reads the rest, which are all that a release or a shipment edits.
  stock: Stock = Stock.new(),
  clearance: Clearance = Clearance.new(),
}
  claim @plan.required_streak >= 1 and @plan.sample_interval >= 1 and @plan.bench_capacity >= 1

  // Each id names one board.
  claim every id, position in @positions { position < @boards.size and @boards[position].id == id }
  claim every position, board in @boards { @positions.get(board.id) == position }

  // A trace can't skip a board that was made with a source that it's following.
  claim is_recorded(@boards, @usage) and @usage.ends_by(@boards.size)

  // The bench never has more boards than it has room for.
  claim @bench.size == @boards.count(board => board.status is :on_bench)
  claim @bench.size <= @plan.bench_capacity

  // What's kept for speed is never out of date, and no board that could still ship is lost from it.
  claim every at: Size {
    @bench.has(at) == (at < @boards.size and @boards[at].status is :on_bench)
  }
  claim @last_checks.match_history(@boards) and @stock.matches(@boards)
  claim @clearance.matches(@boards, @stock)

  // A lost board never ships. One that has shipped isn't on the bench, and can't be fetched there.
  claim every at, board in @boards {
    if @stock.shipped.has(at) {
      board.status is not :lost | :on_bench
        and not needs_last_off_check(@boards, board.setup.machine, at)
    }
  }

  // The last board before a reel change never goes unchecked.
  claim has_no_unchecked_reel_end(@boards)

  // Each machine has a run, whose counts are borne out by the history.
  claim every board in @boards { @runs.has(board.setup.machine) }
  claim every machine, run in @runs { run.setup.machine == machine and run.matches(@boards) }
  claim every _, run in @runs { run.is_up_to_date(@boards, @plan.required_streak) }
  claim every _, run in @runs { run.missed_no_streak(@boards, @plan.required_streak) }
  claim every _, run in @runs { run.knows_last_board(@boards) }
  claim every _, run in @runs { run.counts_passes(@boards) }
  claim every machine, run in @runs {
    run.passed_in_a_row == passes_since_sample(@boards, machine, run.start, @boards.size)
  }

export fn Sampler.new(plan: Plan) -> Sampler fails BadPlan {
  claim succeeds
    == (plan.required_streak >= 1 and plan.sample_interval >= 1 and plan.bench_capacity >= 1)
  claim if succeeds { result.plan == plan and result.boards.is_empty() }
  claim if succeeds { result.stock.holds.is_empty() }

  // A refusal names a number that really is too small.
  claim if fails :required_streak { plan.required_streak < 1 }
  claim if fails :sample_interval { plan.sample_interval < 1 }
  claim if fails :bench_capacity { plan.bench_capacity < 1 }

  if plan.required_streak < 1 { fail :required_streak }
  if plan.sample_interval < 1 { fail :sample_interval }
  if plan.bench_capacity < 1 { fail :bench_capacity }
  Sampler { plan }
}

// Returns whether the bench is full, so that the line has to wait for a result.
export fn Sampler.is_paused(self) -> Bool {
  claim result == (@boards.count(board => board.status is :on_bench) == @plan.bench_capacity)

  @bench.size >= @plan.bench_capacity
}

// Returns whether a machine is being sampled lightly, as opposed to having every board inspected.
export fn Sampler.is_relaxed(self, machine: MachineId) -> Bool {
  // It's relaxed as soon as the results show a full streak, and no sooner.
  claim result
    == (@runs.get(machine) is some(run) and run.has_clean_streak(@boards, @plan.required_streak))

  proof if @runs.get(machine) is some(run) {
    count_shows_streak(run, @boards, @plan.required_streak)
  }

  @runs.get(machine) is some(run) and run.is_relaxed(@plan.required_streak)
}

// Returns the position of a machine's last board, if that needs a last-off check.
fn Sampler.last_off_to_check(self, machine: MachineId) -> Size? {
  claim every at in 0..@boards.size { (result == at) == needs_last_off_check(@boards, machine, at) }
  claim if result is some(at) { at < @boards.size }

  run = try @runs.get(machine)
  if @boards[run.last_board].status is :passed { run.last_board } else { none }
}

// Gives a board that passed a place on the bench, and returns its id. It isn't a sample, so its
// machine's count of passes carries on.
fn Sampler.fetch(edit self, position: Size) -> BoardId {
  proved require position < @boards.size
  proved require needs_last_off_check(@boards, @boards[position].setup.machine, position)
  proved require not @stock.shipped.has(position) and @bench.size < @plan.bench_capacity
  claim result == (old @boards)[position].id
  claim has_new_status(old @boards, @boards, result, :on_bench)
  claim identical(self, Sampler { ..old self, boards: @boards, bench: @bench })

  @boards[position].status = :on_bench
  @bench.add(position)
  proof last_checks_stay(@last_checks, old @boards, @boards)
  proof clearance_stays(@clearance, old @boards, @boards, @stock, position)
  @boards[position].id
}

// Reports the next board in production order, and returns what to do with it. `reels` has the reels
// that are loaded on its machine, in any order. If they differ from those of the machine's last
// board, it returns to full inspection, and that last board is fetched first if it went unchecked.
export fn Sampler.report_board(
  edit self,
  id: BoardId,
  machine: MachineId,
  reels: [ReelId],
) -> Instruction fails Refusal {
  spec before = old @boards

  claim terminates
  claim @plan == old @plan
  claim identical(@stock, old @stock)
  claim fails == before.any(board => board.id == id)
  claim if fails { fails :duplicate_board }
  claim if succeeds {
    (result is :pause) == (before.count(board => board.status is :on_bench) == @plan.bench_capacity)
  }

  // A pause uses nothing up, so a check that's due stays due.
  claim if fails or result is :pause { identical(self, old self) }

  // With room on the bench, it fetches exactly when the reels differ from those of a last board
  // that needs a check.
  claim if succeeds and result is not :pause {
    (result is :fetch(_)) == any at, last in before {
      needs_last_off_check(before, machine, at) and not last.setup.is_made_of(machine, reels)
    }
  }

  // A fetch puts that board on the bench, records no new one, and leaves every run as it was.
  claim if succeeds and result is :fetch(last) {
    was_fetched(before, @boards, machine, last) and identical(@runs, old @runs)
  }

  // Otherwise the board is recorded just as it was reported.
  claim if succeeds and result is :pass | :inspect {
    @boards.size == before.size + 1
      and identical(@boards[..before.size], before)
      and @boards[before.size].id == id
      and @boards[before.size].setup.is_made_of(machine, reels)
      and @boards[before.size].status == if result is :pass { :passed } else { :on_bench }
      and @boards[before.size].was_sampled == (result is :inspect)
  }

  // A board passes exactly when its machine has a full streak with these same reels, owes no check
  // for a lost board, and has no sample due.
  claim if succeeds and result is :pass | :inspect {
    (result is :pass)
      == ((old @runs).get(machine) is some(run)
        and run.has_clean_streak(before, @plan.required_streak)
        and run.setup.is_made_of(machine, reels)
        and not run.owes_check
        and passes_since_sample(before, machine, run.start, before.size) + 1
          < @plan.sample_interval)
  }

  // A machine never has a whole interval of boards go by unchecked.
  claim if succeeds and result is :pass {
    every from in 0..@boards.size {
      if all_passed(@boards[from..], machine) {
        count_made(@boards[from..], machine) < @plan.sample_interval
      }
    }
  }

  // A reel change begins a new run, no check is owed any more, and no other machine's run is
  // touched.
  claim if succeeds and result is :pass | :inspect {
    @runs.get(machine) is some(run)
      and run.setup.is_made_of(machine, reels)
      and not run.owes_check
      and if (old @runs).get(machine) is some(last) and last.setup.sources == run.setup.sources {
        run.start == last.start
      } else {
        run.start == before.size
      }
  }

  claim every other: MachineId {
    other == machine or identical(@runs.get(other), (old @runs).get(other))
  }

  if @positions.has(id) { fail :duplicate_board }
  if @is_paused() { return :pause }

  proof if @runs.get(machine) is some(last) {
    count_shows_streak(last, @boards, @plan.required_streak)
  }

  loaded = Setup.new(machine, reels)
  is_same_run = @runs.get(machine) is some(last) and last.setup.sources == loaded.sources
  if not is_same_run {
    if @last_off_to_check(machine) is some(position) {
      // Without this, the proof of when it fetches takes a long search.
      prove not @boards[position].setup.is_made_of(machine, reels)
      return :fetch(@fetch(position))
    }

    @runs[machine] = Run.new(Frozen.of(loaded), start: @boards.size, last_board: @boards.size)
  }

  edit run = @runs[machine]
  run.last_board = @boards.size
  passes = run.is_relaxed(@plan.required_streak)
    and not run.owes_check
    and run.passed_in_a_row < @plan.sample_interval - 1
  run.owes_check = false
  run.passed_in_a_row = if passes { run.passed_in_a_row + 1 } else { 0 }

  @positions[id] = @boards.size
  @boards.push(Board {
    id,
    setup: run.setup,
    status: if passes { :passed } else { :on_bench },
    was_sampled: proof_only(not passes),
  })

  @usage.add(run.setup.value, @boards.size)
  proof stock_stays(@stock, before, @boards)
  proof last_checks_stay(@last_checks, before, @boards)
  @clearance.note_board(proof_only(before), @boards, @stock)

  // Without this, the proof about the sampling interval takes a long search.
  proof stretches_grow(before, @boards, @boards[before.size])
  proof past_passes_stay(before, @boards, before.size)
  if passes { return :pass }

  @bench.add(@boards.size - 1)
  :inspect
}

// Reports that a machine has stopped, as at the end of a job or a shift, and returns whether to
// fetch its last board. This doesn't tighten inspection, and the machine may carry on afterward.
export fn Sampler.report_stop(edit self, machine: MachineId) -> StopInstruction {
  spec before = old @boards
  spec is_check_needed = any at in 0..before.size { needs_last_off_check(before, machine, at) }
  spec is_bench_full =
    before.count(board => board.status is :on_bench) == (old @plan).bench_capacity

  claim terminates
  claim @plan == old @plan
  claim identical(@stock, old @stock)
  claim (result is :nothing_to_fetch) == not is_check_needed
  claim (result is :pause) == (is_check_needed and is_bench_full)
  claim if result is :fetch(last) {
    was_fetched(before, @boards, machine, last)
  } else {
    identical(self, old self)
  }

  // Every machine keeps its streak, and its count toward the next sample.
  claim identical(@runs, old @runs)

  position = @last_off_to_check(machine) else return :nothing_to_fetch
  if @is_paused() { :pause } else { :fetch(@fetch(position)) }
}

// Reports that a board was inspected and found good. Results may come in any order.
export fn Sampler.report_good(edit self, id: BoardId) fails Refusal {
  claim terminates
  claim @plan == old @plan
  claim succeeds == (@positions.get(id) is some(at) and is_unchecked(old @boards, at))
  claim if fails {
    if (old @boards).any(board => board.id == id) {
      fails :already_checked
    } else {
      fails :unknown_board
    }
  }

  claim if fails { identical(self, old self) }
  claim if succeeds { has_new_status(old @boards, @boards, id, :good) }
  claim identical(@stock.holds, old @stock.holds) and identical(@stock.shipped, old @stock.shipped)
  claim every machine, run in @runs {
    (old @runs).get(machine) is some(last)
      and run.start == last.start
      and identical(run.setup, last.setup)
      and run.owes_check == last.owes_check
  }

  position = @positions.get(id) else fail :unknown_board
  if @boards[position].has_result() { fail :already_checked }

  affected = @clearance.awaiting_check(@boards, @stock, @usage, @last_checks, position) + [position]
  @bench.swap_remove(position)
  @boards[position].status = :good
  before: ProofOnly<List<Board>> = proof_only(old @boards)
  @last_checks.note_good(before, @boards, position)
  @stock.note_result(before, @boards, position)
  @clearance.update(before, proof_only(old @stock), @boards, @stock, @usage, @last_checks, affected)
  proof past_passes_stay(old @boards, @boards, @boards.size)
  @runs[@boards[position].setup.machine].count_streak(@boards, @plan.required_streak)
}

// Reports that a board is defective, which returns its machine to full inspection, along with any
// other that has one of its reels loaded. A defect overrules an earlier good result, since a later
// test can find what the bench missed. It also overrules a loss, in case the board turns up.
//
// Returns the boards to hold, in production order: this one, and every other from its machine or
// one of its reels since that source's last good check, unless it was itself found good. It
// opens a hold on them, which is known by this board's id and stays open until it's released.
export fn Sampler.report_defect(edit self, id: BoardId) -> List<BoardId> fails Refusal {
  claim terminates
  claim @plan == old @plan
  claim succeeds == (old @boards).any(board => board.id == id and board.status is not :defective)
  claim if fails {
    if (old @boards).any(board => board.id == id) {
      fails :already_checked
    } else {
      fails :unknown_board
    }
  }

  claim if fails { identical(self, old self) }
  claim if succeeds { has_new_status(old @boards, @boards, id, :defective) }

  // Each machine that shares a source with it begins a new run, and the others carry on.
  claim if succeeds {
    every machine, run in @runs {
      if run.setup.shares_source(@boards[@positions[id]].setup.value) {
        run.start == @boards.size and not @is_relaxed(machine)
      } else {
        identical((old @runs).get(machine), run)
      }
    }
  }

  // Every machine keeps its reels.
  claim every machine, run in @runs {
    (old @runs).get(machine) is some(last) and identical(run.setup, last.setup)
  }

  // It holds the suspect boards, and nothing else.
  claim if succeeds {
    every at, board in @boards {
      result.has(board.id) == is_suspect(@boards, @positions[id], at)
    }
  }

  // The list is in production order, and names no board twice.
  claim if succeeds { @is_in_order(result) }

  // It opens a hold on the listed boards that have no result, and leaves the other holds alone.
  claim if succeeds {
    @stock.holds.has(@positions[id]) and every at: Size {
      @stock.lists(@positions[id], at) == (is_unchecked(@boards, at) and result.has(@boards[at].id))
    }
  }

  claim if succeeds {
    not (old @stock).holds.has(@positions[id])
      and @stock.has_same_holds_but(old @stock, @positions[id])
  }

  claim identical(@stock.shipped, old @stock.shipped)

  // The defective board never gets away, nor does an unchecked one that its machine made afterward.
  claim if succeeds { result.has(id) }
  claim if succeeds {
    every board in @boards[@positions[id]..] {
      if board.setup.machine == @boards[@positions[id]].setup.machine and board.status is :passed {
        result.has(board.id)
      }
    }
  }

  position = @positions.get(id) else fail :unknown_board
  status = @boards[position].status
  if status is :defective { fail :already_checked }

  @bench.swap_remove(position)
  @boards[position].status = :defective
  before: ProofOnly<List<Board>> = proof_only(old @boards)
  if status is :good {
    @last_checks.note_overruled(before, @boards, @usage, position)
  } else {
    proof last_checks_stay(@last_checks, before, @boards)
  }

  @stock.note_result(before, @boards, position)
  proof past_passes_stay(old @boards, @boards, @boards.size)

  // A machine that loads one of these reels later will be tightened by that reel change.
  for _, edit run in @runs {
    if run.setup.shares_source(@boards[position].setup.value) {
      run = Run.new(run.setup, start: @boards.size, last_board: run.last_board)
    }
  }

  suspects = trace_suspects(@boards, @usage, position)
  @stock.open_hold(@boards, position, suspects)
  @clearance.note_defect(
    before,
    proof_only(old @stock),
    @boards,
    @stock,
    @usage,
    @last_checks,
    position,
    suspects,
  )
  @ids_at(suspects)
}

// Reports that a board which hasn't shipped is lost, and won't be judged. That's its result, and is
// neither good nor a defect. It frees the board's place on the bench, if it had one, and the next
// board recorded from its machine is inspected instead.
export fn Sampler.report_lost(edit self, id: BoardId) fails LossRefusal {
  claim terminates
  claim @plan == old @plan

  // Wherever a board goes missing, it can be written off unless it has a result or has shipped.
  claim succeeds
    == (@positions.get(id) is some(at)
      and is_unchecked(old @boards, at)
      and not @stock.shipped.has(at))
  claim if fails {
    if not @boards.any(board => board.id == id) {
      fails :unknown_board
    } else if not is_unchecked(@boards, @positions[id]) {
      fails :already_checked
    } else {
      fails :not_on_bench
    }
  }

  claim if fails { identical(self, old self) }
  claim if succeeds { has_new_status(old @boards, @boards, id, :lost) }

  // Its machine now owes a check, no other's changes, and no new run begins.
  claim if succeeds {
    every machine, run in @runs {
      (old @runs).get(machine) is some(last)
        and run.start == last.start
        and identical(run.setup, last.setup)
        and run.owes_check == (last.owes_check or machine == @boards[@positions[id]].setup.machine)
    }
  }

  // It opens no hold, and a relaxed machine stays relaxed.
  claim identical(@stock.holds, old @stock.holds) and identical(@stock.shipped, old @stock.shipped)
  claim every machine: MachineId {
    if (old self).is_relaxed(machine) { @is_relaxed(machine) }
  }

  // It frees a place on the bench just if it had one, and no board goes on waiting for its check.
  claim if succeeds {
    @is_paused() == ((old self).is_paused() and (old @boards)[@positions[id]].status is :passed)
  }

  claim if succeeds { not is_in_doubt(@boards, @stock, @positions[id]) }

  position = @positions.get(id) else fail :unknown_board
  if @boards[position].has_result() { fail :already_checked }
  if @stock.has_shipped(position) { fail :not_on_bench }

  @bench.swap_remove(position)
  @boards[position].status = :lost
  before: ProofOnly<List<Board>> = proof_only(old @boards)
  proof last_checks_stay(@last_checks, before, @boards)
  @stock.note_result(before, @boards, position)
  affected = [position]
  @clearance.update(before, proof_only(old @stock), @boards, @stock, @usage, @last_checks, affected)
  proof past_passes_stay(old @boards, @boards, @boards.size)

  edit run = @runs[@boards[position].setup.machine]
  run.owes_check = true
  run.count_streak(@boards, @plan.required_streak)
}

// Returns the open holds that a board is under, as their defective boards' ids, in production
// order. A board that has a result is under none.
export fn Sampler.holds_on(self, id: BoardId) -> List<BoardId> fails Refusal {
  claim terminates
  claim succeeds == @boards.any(board => board.id == id)
  claim if fails { fails :unknown_board }
  claim if succeeds {
    @is_in_order(result) and every defect, board in @boards {
      result.has(board.id)
        == (is_unchecked(@boards, @positions[id]) and @stock.lists(defect, @positions[id]))
    }
  }

  position = @positions.get(id) else fail :unknown_board
  @ids_at(@stock.holds_on(@boards, position))
}

// Releases the hold that this defective board opened. That isn't a good result, so a later defect
// can hold its boards again.
//
// Returns the boards that were under it and are now under no hold, in production order.
export fn Sampler.release_hold(edit self, id: BoardId) -> List<BoardId> fails ReleaseRefusal {
  claim terminates
  claim succeeds == (@positions.get(id) is some(defect) and (old @stock).holds.has(defect))
  claim if fails {
    if @boards.any(board => board.id == id) { fails :no_open_hold } else { fails :unknown_board }
  }

  claim if fails { identical(self, old self) }

  // It closes that hold and no other, and touches nothing that sampling depends on.
  claim if succeeds {
    not @stock.holds.has(@positions[id]) and @stock.has_same_holds_but(old @stock, @positions[id])
  }

  claim identical(@stock.shipped, old @stock.shipped)
  claim identical(self, Sampler { ..old self, stock: @stock, clearance: @clearance })

  claim if succeeds {
    @is_in_order(result) and every at, board in @boards {
      result.has(board.id)
        == (is_unchecked(@boards, at)
          and (old @stock).lists(@positions[id], at)
          and not @stock.is_under_hold(@boards, at))
    }
  }

  position = @positions.get(id) else fail :unknown_board
  freed = @stock.release(@boards, position) else fail :no_open_hold
  @clearance.update(
    proof_only(@boards),
    proof_only(old @stock),
    @boards,
    @stock,
    @usage,
    @last_checks,
    freed,
  )
  @ids_at(freed)
}

// These are recorded boards, in production order, and none is named twice.
spec fn Sampler.is_in_order(self, ids: [BoardId]) -> Bool {
  (every id in ids { @positions.has(id) }) and every later in 0..ids.size {
    every earlier in 0..later { @positions[ids[earlier]] < @positions[ids[later]] }
  }
}

fn Sampler.ids_at(self, positions: [Size]) -> List<BoardId> {
  proved require is_ascending(positions) and every at in positions { at < @boards.size }
  claim @is_in_order(result)
  claim every at, board in @boards { result.has(board.id) == positions.has(at) }

  positions.map(at => @boards[at].id)
}

// The first standing that fits the board at `at`. This is read from the history, the open holds and
// the shipments, and not from what's kept for speed.
spec fn standing_of(boards: [Board], stock: Stock, at: Size) -> Standing {
  if at >= boards.size { return :waiting }
  if boards[at].status is :defective { return :defective }
  if boards[at].status is :lost { return :lost }
  if stock.shipped.has(at) and stock.is_under_hold(boards, at) { return :recall }
  if stock.shipped.has(at) { return :shipped }
  if stock.is_under_hold(boards, at) { return :held }
  if boards[at].status is :on_bench { return :on_bench }
  if is_cleared(boards, stock, at) { :ready } else { :waiting }
}

fn Sampler.standing_at(self, position: Size) -> Standing {
  proved require position < @boards.size
  claim result == standing_of(@boards, @stock, position)

  status = @boards[position].status
  if status is :defective { return :defective }
  if status is :lost { return :lost }
  if @stock.is_recalled(@boards, position) { return :recall }
  if @stock.has_shipped(position) { return :shipped }
  if @stock.is_held(@boards, position) { return :held }
  if status is :on_bench { return :on_bench }
  if status is :good { return :ready }
  if @clearance.keeps_waiting(@boards, @stock, position) { :waiting } else { :ready }
}

// Returns a board's standing as of now. Later reports can change it, even from `ready`.
export fn Sampler.standing(self, id: BoardId) -> Standing fails Refusal {
  claim terminates
  claim succeeds == @boards.any(board => board.id == id)
  claim if fails {
    fails :unknown_board
  } else {
    result == standing_of(@boards, @stock, @positions[id])
  }

  @standing_at(@positions.get(id) else fail :unknown_board)
}

// Returns those of these boards that have this standing.
fn Sampler.select(self, candidates: [Size], standing: Standing) -> List<Size> {
  proved require is_ascending(candidates) and every at in candidates { at < @boards.size }
  claim is_ascending(result)
  claim every at: Size {
    result.has(at) == (candidates.has(at) and standing_of(@boards, @stock, at) == standing)
  }

  candidates.filter(at => @standing_at(at) == standing)
}

// Returns the boards that have this standing now, in production order. Boards that have shipped
// don't slow the `ready` and `held` lists, but the others read the whole history.
export fn Sampler.boards_with(self, standing: Standing) -> List<BoardId> {
  claim terminates
  claim @is_in_order(result)
  claim every at, board in @boards {
    result.has(board.id) == (standing_of(@boards, @stock, at) == standing)
  }

  if standing is :held { return @ids_at(@stock.held_boards(@boards)) }
  if standing is :ready {
    return @ids_at(@select(@clearance.list_candidates(@boards, @stock), :ready))
  }

  @ids_at(@select(List.filled_by(@boards.size, at => at), standing))
}

// Returns the boards in doubt, in production order. Each hasn't shipped, has no result, and is
// held, is on the bench, or has a source with no later board found good. These are what boards wait
// for, so chase the oldest. Boards that have shipped don't slow it.
export fn Sampler.boards_in_doubt(self) -> List<BoardId> {
  claim terminates
  claim @is_in_order(result)
  claim every at, board in @boards { result.has(board.id) == is_in_doubt(@boards, @stock, at) }

  // No board is waiting while it's empty.
  claim if result.is_empty() {
    every at in 0..@boards.size { standing_of(@boards, @stock, at) != :waiting }
  }

  @ids_at(@clearance.list_doubts(@boards, @stock))
}

// Reports that a board is being shipped, which is accepted only if it's ready. It can still get a
// result afterward, and a defect can still name it.
export fn Sampler.report_shipped(edit self, id: BoardId) fails ShipmentRefusal {
  claim terminates
  claim succeeds
    == (@positions.get(id) is some(at) and standing_of(@boards, old @stock, at) == :ready)
  claim if fails {
    if not @boards.any(board => board.id == id) {
      fails :unknown_board
    } else if @stock.shipped.has(@positions[id]) {
      fails :already_shipped
    } else {
      fails :not_ready
    }
  }

  claim if fails { identical(self, old self) }

  // Checking a board that's in doubt can't recall this one.
  claim if succeeds {
    every other: Size {
      if is_in_doubt(@boards, old @stock, other) { not is_suspect(@boards, other, @positions[id]) }
    }
  }

  // It ships that board and no other, and touches no hold, nor anything that sampling depends on.
  claim if succeeds {
    every at: Size {
      @stock.shipped.has(at) == ((old @stock).shipped.has(at) or at == @positions[id])
    }
  }

  claim identical(@stock.holds, old @stock.holds)
  claim identical(self, Sampler { ..old self, stock: @stock, clearance: @clearance })

  position = @positions.get(id) else fail :unknown_board
  if @stock.has_shipped(position) { fail :already_shipped }
  if @standing_at(position) is not :ready { fail :not_ready }
  proof cleared_board_is_not_last_off(@boards, @stock, position)
  @stock.ship(@boards, position)
  @clearance.note_shipped(@boards, proof_only(old @stock), @stock, position)
}
