// The calls that report boards and stops, and say which boards go to the bench.

part of sampler

// Returns whether a machine's last board was made with these same reels.
fn Sampler.has_same_reels(self, setup: Setup) -> Bool {
  claim result
    == (@runs.get(setup.machine) is some(run)
      and every source: Source { run.setup.sources.has(source) == setup.sources.has(source) })

  @runs.get(setup.machine) is some(run) and run.setup.sources == setup.sources
}

// Returns the position of a machine's last board, if that needs a last-off check.
fn Sampler.last_off_to_check(self, machine: MachineId) -> Size? {
  claim every at in 0..@ledger.boards.size {
    (result == at) == needs_last_off_check(@ledger.boards, machine, at)
  }

  claim if result is some(at) { at < @ledger.boards.size }

  run = try @runs.get(machine)
  if @ledger.boards[run.last_board].status is :passed { run.last_board } else { none }
}

// Gives a board that passed a place on the bench, and returns its id. It isn't a sample, so its
// machine's count of passes carries on.
fn Sampler.fetch(edit self, position: Size) -> BoardId {
  proved require position < @ledger.boards.size
  proved require needs_last_off_check(
    @ledger.boards,
    @ledger.boards[position].setup.machine,
    position,
  )
  proved require not @ledger.stock.shipped.has(position)
    and @ledger.bench.size < @plan.bench_capacity
  claim result == (old @ledger.boards)[position].id
  claim has_new_status(old @ledger.boards, @ledger.boards, result, :on_bench)
  claim identical(self, Sampler { ..old self, ledger: @ledger })
    and identical(@ledger.stock, old @ledger.stock)

  @ledger.fetch(position)
  proof clearance_stays(@clearance, old @ledger, @ledger, position)
  @ledger.boards[position].id
}

// Reports the next board in production order, and returns what to do with it. `reels` has the reels
// that are loaded on its machine, in any order. If they differ from those of the machine's last
// board, it returns to full inspection, and that last board is fetched first if it went unchecked.
export fn Sampler.report_board(
  edit self,
  id: BoardId,
  machine: MachineId,
  reels: [ReelId],
) -> Instruction fails Refusal {
  spec before = old @ledger.boards

  claim terminates
  claim @plan == old @plan
  claim identical(@ledger.stock, old @ledger.stock)
  claim fails == before.any(board => board.id == id)
  claim if fails { fails :duplicate_board }
  claim if succeeds {
    (result is :pause) == (before.count(board => board.status is :on_bench) == @plan.bench_capacity)
  }

  // A pause uses nothing up, so a check that's due stays due.
  claim if fails or result is :pause { identical(self, old self) }

  // With room on the bench, it fetches exactly when the reels differ from those of a last board
  // that needs a check.
  claim if succeeds and result is not :pause {
    (result is :fetch(_)) == any at, last in before {
      needs_last_off_check(before, machine, at) and not last.setup.is_made_of(machine, reels)
    }
  }

  // A fetch puts that board on the bench, records no new one, and leaves every run as it was.
  claim if succeeds and result is :fetch(last) {
    was_fetched(before, @ledger.boards, machine, last) and identical(@runs, old @runs)
  }

  // Otherwise the board is recorded just as it was reported.
  claim if succeeds and result is :pass | :inspect {
    @ledger.boards.size == before.size + 1
      and identical(@ledger.boards[..before.size], before)
      and @ledger.boards[before.size].id == id
      and @ledger.boards[before.size].setup.is_made_of(machine, reels)
      and @ledger.boards[before.size].status == if result is :pass { :passed } else { :on_bench }
      and @ledger.boards[before.size].was_sampled == (result is :inspect)
  }

  // A board passes exactly when its machine has a full streak with these same reels, owes no check
  // for a lost board, and has no sample due.
  claim if succeeds and result is :pass | :inspect {
    (result is :pass)
      == ((old @runs).get(machine) is some(run)
        and run.has_clean_streak(before, @plan.required_streak)
        and run.setup.is_made_of(machine, reels)
        and not run.owes_check
        and passes_since_sample(before, machine, run.start, before.size) + 1
          < @plan.sample_interval)
  }

  // A machine never has a whole interval of boards go by unchecked.
  claim if succeeds and result is :pass {
    every from in 0..@ledger.boards.size {
      if all_passed(@ledger.boards[from..], machine) {
        count_made(@ledger.boards[from..], machine) < @plan.sample_interval
      }
    }
  }

  // A reel change begins a new run, no check is owed any more, and no other machine's run is
  // touched.
  claim if succeeds and result is :pass | :inspect {
    @runs.get(machine) is some(run)
      and run.setup.is_made_of(machine, reels)
      and not run.owes_check
      and if (old @runs).get(machine) is some(last) and last.setup.sources == run.setup.sources {
        run.start == last.start
      } else {
        run.start == before.size
      }
  }

  claim every other: MachineId {
    other == machine or identical(@runs.get(other), (old @runs).get(other))
  }

  if @positions.has(id) { fail :duplicate_board }
  if @is_paused() { return :pause }

  proof if @runs.get(machine) is some(last) {
    count_shows_streak(last, @ledger.boards, @plan.required_streak)
  }

  position = @ledger.boards.size
  loaded = Setup.new(machine, reels)
  if not @has_same_reels(loaded) {
    if @last_off_to_check(machine) is some(last_off) {
      // Without this, the proof of when it fetches takes a long search.
      prove not @ledger.boards[last_off].setup.is_made_of(machine, reels)
      return :fetch(@fetch(last_off))
    }

    @runs[machine] = Run.new(Frozen.of(loaded), start: position, last_board: position)
  }

  edit run = @runs[machine]
  passes = run.next_board_passes(@plan.required_streak, @plan.sample_interval)
  run.note_board(position, passes)
  @positions[id] = position
  @ledger.add_board(id, run.setup, passes)
  @clearance.note_board(proof_only(old @ledger), @ledger)

  // Without this, the proof about the sampling interval takes a long search.
  proof stretches_grow(before, @ledger.boards, @ledger.boards[before.size])
  proof past_passes_stay(before, @ledger.boards, before.size)
  proof past_streaks_stay(@runs, before, @ledger.boards, @plan.required_streak)
  if passes { :pass } else { :inspect }
}

// Reports that a machine has stopped, as at the end of a job or a shift, and returns whether to
// fetch its last board. This doesn't tighten inspection, and the machine may carry on afterward.
export fn Sampler.report_stop(edit self, machine: MachineId) -> StopInstruction {
  spec before = old @ledger.boards
  spec is_check_needed = any at in 0..before.size { needs_last_off_check(before, machine, at) }
  spec is_bench_full =
    before.count(board => board.status is :on_bench) == (old @plan).bench_capacity

  claim terminates
  claim @plan == old @plan
  claim identical(@ledger.stock, old @ledger.stock)
  claim (result is :nothing_to_fetch) == not is_check_needed
  claim (result is :pause) == (is_check_needed and is_bench_full)
  claim if result is :fetch(last) {
    was_fetched(before, @ledger.boards, machine, last)
  } else {
    identical(self, old self)
  }

  // Every machine keeps its streak, and its count toward the next sample.
  claim identical(@runs, old @runs)

  position = @last_off_to_check(machine) else return :nothing_to_fetch
  if @is_paused() { :pause } else { :fetch(@fetch(position)) }
}
