// Picks which circuit boards to inspect, and names the ones to hold after a defect. The line
// program reports boards and results, and works the scanners and gates itself.

pub module

// A panic would end the line program.
must not panic

part sampler/types, sampler/boards, sampler/results, sampler/shipping

import ./clearance { Clearance, clearance_stays }
import ./history {
  Board, defect_names_its_machine, has_new_status, has_no_unchecked_reel_end, is_suspect,
  is_unchecked, needs_last_off_check, was_fetched,
}
import ./ledger { Ledger }
import ./positions { is_ascending }
import ./run {
  Run, all_passed, count_made, count_shows_streak, counts_stay, passes_since_sample,
  past_passes_stay, past_streaks_stay, stretches_grow, tighten_runs,
}
import ./setup { Setup, Source }
import ./standing { cleared_board_is_not_last_off, is_cleared, is_in_doubt }

// The state of one line, with its one inspection bench.
pub type Sampler {
  // Each call that edits the sampler claims that this stays as it was.
  plan: Plan,
  ledger: Ledger = Ledger.new(),
  // Each board's place in the ledger.
  positions: Map<BoardId, Size> = Map(),
  runs: Map<MachineId, Run> = Map(),
  // Sampling never reads this or the ledger's stock, which are all that a release or a shipment
  // edits.
  clearance: Clearance = Clearance.new(),
}
  claim @plan.required_streak >= 1 and @plan.sample_interval >= 1 and @plan.bench_capacity >= 1

  // Each id names one board.
  claim every id, position in @positions {
    position < @ledger.boards.size and @ledger.boards[position].id == id
  }
  claim every position, board in @ledger.boards { @positions.get(board.id) == position }

  // The bench never has more boards than it has room for.
  claim @ledger.bench.size <= @plan.bench_capacity

  // The clearance is never out of date, and no board that could still ship is lost from it.
  claim @clearance.matches(@ledger)

  // A lost board never ships. One that has shipped isn't on the bench, and can't be fetched there.
  claim every at, board in @ledger.boards {
    if @ledger.stock.shipped.has(at) {
      board.status is not :lost | :on_bench
        and not needs_last_off_check(@ledger.boards, board.setup.machine, at)
    }
  }

  // The last board before a reel change never goes unchecked.
  claim has_no_unchecked_reel_end(@ledger.boards)

  // Each machine has a run, whose counts are borne out by the history.
  claim every board in @ledger.boards { @runs.has(board.setup.machine) }
  claim every machine, run in @runs { run.setup.machine == machine and run.matches(@ledger.boards) }
  claim every _, run in @runs { run.is_up_to_date(@ledger.boards, @plan.required_streak) }
  claim every _, run in @runs { run.missed_no_streak(@ledger.boards, @plan.required_streak) }
  claim every _, run in @runs { run.knows_last_board(@ledger.boards) }
  claim every _, run in @runs { run.counts_passes(@ledger.boards) }
  claim every machine, run in @runs {
    run.passed_in_a_row
      == passes_since_sample(@ledger.boards, machine, run.start, @ledger.boards.size)
  }

export fn Sampler.new(plan: Plan) -> Sampler fails BadPlan {
  claim succeeds
    == (plan.required_streak >= 1 and plan.sample_interval >= 1 and plan.bench_capacity >= 1)
  claim if succeeds { result.plan == plan and result.ledger.boards.is_empty() }
  claim if succeeds { result.ledger.stock.holds.is_empty() }

  // A refusal names a number that really is too small.
  claim if fails :required_streak { plan.required_streak < 1 }
  claim if fails :sample_interval { plan.sample_interval < 1 }
  claim if fails :bench_capacity { plan.bench_capacity < 1 }

  if plan.required_streak < 1 { fail :required_streak }
  if plan.sample_interval < 1 { fail :sample_interval }
  if plan.bench_capacity < 1 { fail :bench_capacity }
  Sampler { plan }
}

// Returns whether the bench is full, so that the line has to wait for a result.
export fn Sampler.is_paused(self) -> Bool {
  claim result == (@ledger.boards.count(board => board.status is :on_bench) == @plan.bench_capacity)

  @ledger.bench.size >= @plan.bench_capacity
}

// Returns whether a machine is being sampled lightly, as opposed to having every board inspected.
export fn Sampler.is_relaxed(self, machine: MachineId) -> Bool {
  // It's relaxed as soon as the results show a full streak, and no sooner.
  claim result
    == (@runs.get(machine) is some(run)
      and run.has_clean_streak(@ledger.boards, @plan.required_streak))

  proof if @runs.get(machine) is some(run) {
    count_shows_streak(run, @ledger.boards, @plan.required_streak)
  }

  @runs.get(machine) is some(run) and run.is_relaxed(@plan.required_streak)
}

// These are recorded boards, in production order, and none is named twice.
spec fn Sampler.is_in_order(self, ids: [BoardId]) -> Bool {
  (every id in ids { @positions.has(id) }) and every later in 0..ids.size {
    every earlier in 0..later { @positions[ids[earlier]] < @positions[ids[later]] }
  }
}

fn Sampler.ids_at(self, positions: [Size]) -> List<BoardId> {
  proved require is_ascending(positions) and every at in positions { at < @ledger.boards.size }
  claim @is_in_order(result)
  claim every at, board in @ledger.boards { result.has(board.id) == positions.has(at) }

  positions.map(at => @ledger.boards[at].id)
}
