// One machine's sampling, since it last went back to full inspection.

import ./history { Board }
import ./setup { MachineId, Setup }

pub data Run {
  setup: Frozen<Setup>,
  // The position in the history at which the run began.
  start: Size,
  // How many good boards the machine has made in a row, from the start of the run.
  streak: Size = 0,
  // The position in the history of the first board that the streak hasn't looked past.
  counted_to: Size,
  passed_in_a_row: Size = 0,
}

pub spec fn count_made(boards: [Board], machine: MachineId) -> Int {
  boards.count(board => board.setup.machine == machine)
}

// Since the run began, its machine has kept the same reels, and no board that shares a source with
// it has been found defective. Its first `streak` boards, in production order, were all found good.
pub spec fn Run.matches(self, boards: [Board]) -> Bool {
  @start <= @counted_to <= boards.size
    and @streak == count_made(boards[@start..@counted_to], @setup.machine)
    and every at in @start..boards.size {
      board = boards[at]
      is_own = board.setup.machine == @setup.machine
      (if is_own { board.setup.sources == @setup.sources })
        and (if is_own and at < @counted_to { board.status is :good })
        and (if board.status is :defective { not @setup.shares_source(board.setup.value) })
    }
}

// None of the machine's boards among these was sent to the bench or has a result.
pub spec fn all_passed(boards: [Board], machine: MachineId) -> Bool {
  every board in boards {
    if board.setup.machine == machine { board.status is :passed }
  }
}

// No more of the run's latest boards have gone unchecked than `passed_in_a_row` says.
pub spec fn Run.counts_passes(self, boards: [Board]) -> Bool {
  @passed_in_a_row <= boards.size and every from in @start..boards.size {
    if all_passed(boards[from..], @setup.machine) {
      count_made(boards[from..], @setup.machine) <= @passed_in_a_row
    }
  }
}

// What one more board does to each stretch that runs to the end of the history.
pub proof fn stretches_grow(before: [Board], after: [Board], added: Board) {
  require identical(after, before + [added])
  claim every machine: MachineId {
    every from in 0..=before.size {
      is_own = added.setup.machine == machine
      count_made(after[from..], machine)
          == count_made(before[from..], machine) + (if is_own { 1 } else { 0 })
        and all_passed(after[from..], machine)
          == (all_passed(before[from..], machine) and (not is_own or added.status is :passed))
    }
  }
}

// Begins at full inspection, with the board that will have the position `start`.
pub fn Run.new(take setup: Frozen<Setup>, start: Size) -> Run {
  Run { setup, start, counted_to: start }
}

pub fn Run.is_relaxed(self, required_streak: Int) -> Bool { @streak >= required_streak }

// Extends the streak in production order, as far as the results allow. It stops at a board whose
// result is still out, however many later ones are good.
pub fn Run.count_streak(edit self, boards: [Board], required_streak: Int) {
  proved require @matches(boards)
  claim @matches(boards)
  claim identical(self, Run { ..old self, streak: @streak, counted_to: @counted_to })

  // It only stops at a full streak, at the newest board, or at one of its own that isn't good.
  claim @streak >= required_streak
    or @counted_to == boards.size
    or (boards[@counted_to].setup.machine == @setup.machine
      and boards[@counted_to].status is not :good)

  while @streak < required_streak and @counted_to < boards.size {
    board = boards[@counted_to]
    if board.setup.machine == @setup.machine {
      if board.status is not :good { return }
      @streak += 1
    }

    @counted_to += 1
  }
}
