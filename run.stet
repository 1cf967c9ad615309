// One machine's sampling, since it last went back to full inspection.

import ./history { Board, is_changed_at, is_last_made, is_unchecked }
import ./setup { MachineId, Setup }

pub data Run {
  setup: Frozen<Setup>,
  // The position in the history at which the run began.
  start: Size,
  // How many good boards the machine has made in a row, since the run began or a board was lost.
  streak: Size = 0,
  // The position in the history from which the streak is counted.
  counted_from: ProofOnly<Size>,
  // The position in the history of the first board that the streak hasn't looked past.
  counted_to: Size,
  passed_in_a_row: Size = 0,
  // Whether the machine's next board has to be inspected in place of a lost one.
  owes_check: Bool = false,
  // The position of the machine's last board. After a defect, that's before the run's start.
  last_board: Size,
}

pub spec fn count_made(boards: [Board], machine: MachineId) -> Int {
  boards.count(board => board.setup.machine == machine)
}

// Each of the machine's boards in `from..to` was found good.
spec fn all_good(boards: [Board], machine: MachineId, from: Int, to: Int) -> Bool {
  every at, board in boards {
    if from <= at < to and board.setup.machine == machine { board.status is :good }
  }
}

// Since the run began, its machine has kept the same reels, and no board that shares a source with
// it has been found defective. The boards that it has counted were good or lost, and the streak is
// those since the last lost one.
pub spec fn Run.matches(self, boards: [Board]) -> Bool {
  @start <= @counted_from <= @counted_to <= boards.size
    and @streak == count_made(boards[@counted_from..@counted_to], @setup.machine)
    and all_good(boards, @setup.machine, @counted_from, @counted_to)
    and (@counted_from == @start
      or (boards[@counted_from - 1].setup.machine == @setup.machine
        and boards[@counted_from - 1].status is :lost))
    and every at in @start..boards.size {
      board = boards[at]
      is_own = board.setup.machine == @setup.machine
      (if is_own { board.setup.sources == @setup.sources })
        and (if is_own and at < @counted_to { board.status is :good | :lost })
        and (if board.status is :defective { not @setup.shares_source(board.setup.value) })
    }
}

// `last_board` really is the machine's last, and was made with the run's reels.
pub spec fn Run.knows_last_board(self, boards: [Board]) -> Bool {
  is_last_made(boards, @setup.machine, @last_board, boards.size)
    and boards[@last_board].setup.sources == @setup.sources
}

// The run has this many good boards in a row, in production order, and any before them were good or
// lost. This is read from the history, and not from the run's counts.
pub spec fn Run.has_clean_streak(self, boards: [Board], length: Int) -> Bool {
  any from in @start..=boards.size {
    any end in from..=boards.size {
      count_made(boards[from..end], @setup.machine) >= length
        and all_good(boards, @setup.machine, from, end)
        and every at in @start..from {
          if boards[at].setup.machine == @setup.machine { boards[at].status is :good | :lost }
        }
    }
  }
}

// No streak was complete before the count last started again.
pub spec fn Run.missed_no_streak(self, boards: [Board], required_streak: Int) -> Bool {
  opaque
  @counted_from <= boards.size and every from in @start..@counted_from {
    every end in from..@counted_from {
      if all_good(boards, @setup.machine, from, end) {
        count_made(boards[from..end], @setup.machine) < required_streak
      }
    }
  }
}

// The count isn't behind the results. Either the streak is complete, or the machine's next board,
// if it has made one, has no result. So it never waits for a board that's lost.
pub spec fn Run.is_up_to_date(self, boards: [Board], required_streak: Int) -> Bool {
  @streak >= required_streak or every at in @counted_to..boards.size {
    if boards[at].setup.machine == @setup.machine and boards[at].status is :good | :lost {
      any earlier in @counted_to..at {
        boards[earlier].setup.machine == @setup.machine and is_unchecked(boards, earlier)
      }
    }
  }
}

// A count that's right and up to date reaches the required streak just when the history has one.
pub proof fn count_shows_streak(run: Run, boards: [Board], required_streak: Int) {
  require run.matches(boards) and run.is_up_to_date(boards, required_streak)
  require required_streak >= 1 and run.missed_no_streak(boards, required_streak)
  claim (run.streak >= required_streak) == run.has_clean_streak(boards, required_streak)
}

// None of the machine's boards among these was sent to the bench or has a result.
pub spec fn all_passed(boards: [Board], machine: MachineId) -> Bool {
  every board in boards {
    if board.setup.machine == machine { board.status is :passed }
  }
}

// No more of the run's latest boards have gone unchecked than `passed_in_a_row` says.
pub spec fn Run.counts_passes(self, boards: [Board]) -> Bool {
  @passed_in_a_row <= boards.size and every from in @start..boards.size {
    if all_passed(boards[from..], @setup.machine) {
      count_made(boards[from..], @setup.machine) <= @passed_in_a_row
    }
  }
}

// How many of the machine's boards in `from..to` the line was told to pass, since the last one that
// it was told to inspect.
pub spec fn passes_since_sample(boards: [Board], machine: MachineId, from: Int, to: Int) -> Int {
  if not (0 <= from < to <= boards.size) { return 0 }

  earlier = passes_since_sample(boards, machine, from, to - 1)
  last = boards[to - 1]
  if last.setup.machine != machine { earlier } else if last.was_sampled { 0 } else { earlier + 1 }
}

// Results, fetches and later boards don't change which boards were samples.
pub proof fn past_passes_stay(before: [Board], after: [Board], to: Int) {
  require 0 <= to <= before.size <= after.size
  require every at, board in before {
    after[at].setup.machine == board.setup.machine and after[at].was_sampled == board.was_sampled
  }

  claim every machine: MachineId {
    every from in 0..=before.size {
      passes_since_sample(after, machine, from, to)
        == passes_since_sample(before, machine, from, to)
    }
  }

  if to > 0 { past_passes_stay(before, after, to - 1) }
}

// What one more board does to each stretch that runs to the end of the history.
pub proof fn stretches_grow(before: [Board], after: [Board], added: Board) {
  require identical(after, before + [added])
  claim every machine: MachineId {
    every from in 0..=before.size {
      is_own = added.setup.machine == machine
      count_made(after[from..], machine)
          == count_made(before[from..], machine) + (if is_own { 1 } else { 0 })
        and all_passed(after[from..], machine)
          == (all_passed(before[from..], machine) and (not is_own or added.status is :passed))
    }
  }
}

// A result leaves every run's counts true, apart from the streak of one that shares a source with a
// defect.
pub proof fn counts_stay(
  runs: Map<MachineId, Run>,
  before: [Board],
  after: [Board],
  position: Size,
  required_streak: Int,
) {
  require position < after.size and not is_unchecked(after, position)
  require is_changed_at(before, after, position, after[position].status)
  require is_unchecked(before, position) or after[position].status is :defective
  require every _, run in runs {
    run.matches(before)
      and run.missed_no_streak(before, required_streak)
      and run.counts_passes(before)
  }

  claim every _, run in runs { run.missed_no_streak(after, required_streak) }
  claim every _, run in runs { run.counts_passes(after) }
  claim every _, run in runs {
    board = after[position]
    run.matches(after)
      or (board.status is :defective and run.setup.shares_source(board.setup.value))
  }
}

// A new board can't complete a streak among those before it.
pub proof fn past_streaks_stay(
  runs: Map<MachineId, Run>,
  before: [Board],
  after: [Board],
  required_streak: Int,
) {
  require before.size <= after.size and identical(after[..before.size], before)
  require every _, run in runs { run.missed_no_streak(before, required_streak) }
  claim every _, run in runs { run.missed_no_streak(after, required_streak) }
}

// Begins at full inspection, with the board that will have the position `start`.
pub fn Run.new(take setup: Frozen<Setup>, start: Size, last_board: Size) -> Run {
  Run { setup, start, counted_from: proof_only(start), counted_to: start, last_board }
}

// Begins a new run on each machine that shares a source with a defective board. One that loads such
// a reel later will be tightened by that reel change.
pub fn tighten_runs(edit runs: Map<MachineId, Run>, defective: Setup, start: Size) {
  claim every machine: MachineId { runs.has(machine) == (old runs).has(machine) }
  claim every machine, run in runs {
    (old runs).get(machine) is some(last)
      and identical(
        run,
        if last.setup.shares_source(defective) {
          Run.new(last.setup, start, last.last_board)
        } else {
          last
        },
      )
  }

  for _, edit run in runs {
    if run.setup.shares_source(defective) { run = Run.new(run.setup, start, run.last_board) }
  }
}

pub fn Run.is_relaxed(self, required_streak: Int) -> Bool { @streak >= required_streak }

// Returns whether the machine's next board can go by without a check.
pub fn Run.next_board_passes(self, required_streak: Int, sample_interval: Int) -> Bool {
  proved require sample_interval >= 1

  @is_relaxed(required_streak) and not @owes_check and @passed_in_a_row < sample_interval - 1
}

// Counts the machine's newest board. If that's inspected, it stands in for any that was lost.
pub fn Run.note_board(edit self, position: Size, passes: Bool) {
  proved require @passed_in_a_row <= position < 1 << 56

  @last_board = position
  @owes_check = false
  @passed_in_a_row = if passes { @passed_in_a_row + 1 } else { 0 }
}

// Extends the streak in production order, as far as the results allow. It stops at a board whose
// result is still out, however many later ones are good, and starts again after one that's lost.
pub fn Run.count_streak(edit self, boards: [Board], required_streak: Int) {
  proved require @matches(boards) and @missed_no_streak(boards, required_streak)
  claim @matches(boards) and @missed_no_streak(boards, required_streak)
  claim identical(self, Run {
    ..old self,
    streak: @streak,
    counted_from: @counted_from,
    counted_to: @counted_to,
  })

  claim if old @streak >= required_streak { @streak == old @streak }

  // It only stops at a full streak, at the newest board, or at one of its own that has no result.
  claim @streak >= required_streak
    or @counted_to == boards.size
    or (boards[@counted_to].setup.machine == @setup.machine and is_unchecked(boards, @counted_to))

  while @streak < required_streak and @counted_to < boards.size {
    board = boards[@counted_to]
    if board.setup.machine == @setup.machine {
      if not board.has_result() { return }
      if board.status is :good {
        @streak += 1
      } else {
        @streak = 0
        @counted_from = proof_only(@counted_to + 1)
      }
    }

    @counted_to += 1
  }
}
