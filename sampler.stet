// Picks which circuit boards to inspect, and names the ones to hold after a defect. The line
// program reports boards and results, and works the scanners and gates itself.

pub module

// A panic would end the line program.
must not panic

part sampler/types, sampler/boards, sampler/results, sampler/shipping

import ./checks { LastChecks, last_checks_stay }
import ./clearance { Clearance, clearance_stays }
import ./history {
  Board, has_new_status, has_no_good_check, has_no_unchecked_reel_end, is_recorded, is_suspect,
  is_unchecked, needs_last_off_check, trace_suspects, was_fetched,
}
import ./positions { is_ascending }
import ./run {
  Run, all_passed, count_made, count_shows_streak, passes_since_sample, past_passes_stay,
  stretches_grow,
}
import ./setup { Setup }
import ./standing { cleared_board_is_not_last_off, is_cleared, is_in_doubt }
import ./stock { Stock, stock_stays }
import ./usage { Usage }

// The state of one line, with its one inspection bench.
pub type Sampler {
  // Each call that edits the sampler claims that this stays as it was.
  plan: Plan,
  boards: List<Board> = [],
  positions: Map<BoardId, Size> = Map(),
  usage: Usage = Usage.new(),
  runs: Map<MachineId, Run> = Map(),
  // The positions of the boards that are on the bench, held or not.
  bench: Set<Size> = Set(),
  last_checks: LastChecks = LastChecks.new(),
  // Sampling never reads the rest, which are all that a release or a shipment edits.
  stock: Stock = Stock.new(),
  clearance: Clearance = Clearance.new(),
}
  claim @plan.required_streak >= 1 and @plan.sample_interval >= 1 and @plan.bench_capacity >= 1

  // Each id names one board.
  claim every id, position in @positions { position < @boards.size and @boards[position].id == id }
  claim every position, board in @boards { @positions.get(board.id) == position }

  // A trace can't skip a board that was made with a source that it's following.
  claim is_recorded(@boards, @usage) and @usage.ends_by(@boards.size)

  // The bench never has more boards than it has room for.
  claim @bench.size == @boards.count(board => board.status is :on_bench)
  claim @bench.size <= @plan.bench_capacity

  // What's kept for speed is never out of date, and no board that could still ship is lost from it.
  claim every at: Size {
    @bench.has(at) == (at < @boards.size and @boards[at].status is :on_bench)
  }
  claim @last_checks.match_history(@boards) and @stock.matches(@boards)
  claim @clearance.matches(@boards, @stock)

  // A lost board never ships. One that has shipped isn't on the bench, and can't be fetched there.
  claim every at, board in @boards {
    if @stock.shipped.has(at) {
      board.status is not :lost | :on_bench
        and not needs_last_off_check(@boards, board.setup.machine, at)
    }
  }

  // The last board before a reel change never goes unchecked.
  claim has_no_unchecked_reel_end(@boards)

  // Each machine has a run, whose counts are borne out by the history.
  claim every board in @boards { @runs.has(board.setup.machine) }
  claim every machine, run in @runs { run.setup.machine == machine and run.matches(@boards) }
  claim every _, run in @runs { run.is_up_to_date(@boards, @plan.required_streak) }
  claim every _, run in @runs { run.missed_no_streak(@boards, @plan.required_streak) }
  claim every _, run in @runs { run.knows_last_board(@boards) }
  claim every _, run in @runs { run.counts_passes(@boards) }
  claim every machine, run in @runs {
    run.passed_in_a_row == passes_since_sample(@boards, machine, run.start, @boards.size)
  }

export fn Sampler.new(plan: Plan) -> Sampler fails BadPlan {
  claim succeeds
    == (plan.required_streak >= 1 and plan.sample_interval >= 1 and plan.bench_capacity >= 1)
  claim if succeeds { result.plan == plan and result.boards.is_empty() }
  claim if succeeds { result.stock.holds.is_empty() }

  // A refusal names a number that really is too small.
  claim if fails :required_streak { plan.required_streak < 1 }
  claim if fails :sample_interval { plan.sample_interval < 1 }
  claim if fails :bench_capacity { plan.bench_capacity < 1 }

  if plan.required_streak < 1 { fail :required_streak }
  if plan.sample_interval < 1 { fail :sample_interval }
  if plan.bench_capacity < 1 { fail :bench_capacity }
  Sampler { plan }
}

// Returns whether the bench is full, so that the line has to wait for a result.
export fn Sampler.is_paused(self) -> Bool {
  claim result == (@boards.count(board => board.status is :on_bench) == @plan.bench_capacity)

  @bench.size >= @plan.bench_capacity
}

// Returns whether a machine is being sampled lightly, as opposed to having every board inspected.
export fn Sampler.is_relaxed(self, machine: MachineId) -> Bool {
  // It's relaxed as soon as the results show a full streak, and no sooner.
  claim result
    == (@runs.get(machine) is some(run) and run.has_clean_streak(@boards, @plan.required_streak))

  proof if @runs.get(machine) is some(run) {
    count_shows_streak(run, @boards, @plan.required_streak)
  }

  @runs.get(machine) is some(run) and run.is_relaxed(@plan.required_streak)
}

// These are recorded boards, in production order, and none is named twice.
spec fn Sampler.is_in_order(self, ids: [BoardId]) -> Bool {
  (every id in ids { @positions.has(id) }) and every later in 0..ids.size {
    every earlier in 0..later { @positions[ids[earlier]] < @positions[ids[later]] }
  }
}

fn Sampler.ids_at(self, positions: [Size]) -> List<BoardId> {
  proved require is_ascending(positions) and every at in positions { at < @boards.size }
  claim @is_in_order(result)
  claim every at, board in @boards { result.has(board.id) == positions.has(at) }

  positions.map(at => @boards[at].id)
}
