// One machine's sampling, since it last went back to full inspection.

import ./history { Board }
import ./setup { Setup }

pub data Run {
  setup: Frozen<Setup>,
  // How many good boards the machine has made in a row, from the start of the run.
  streak: Size = 0,
  // The position in the history of the first board that the streak hasn't looked past.
  counted_to: Size,
  passed_in_a_row: Size = 0,
}

// Begins at full inspection, with the board that will have the position `start`.
pub fn Run.new(take setup: Frozen<Setup>, start: Size) -> Run { Run { setup, counted_to: start } }

pub fn Run.is_relaxed(self, required_streak: Int) -> Bool { @streak >= required_streak }

// Extends the streak in production order, as far as the results allow. It stops at a board whose
// result is still out, however many later ones are good.
pub fn Run.count_streak(edit self, boards: [Board], required_streak: Int) {
  while @streak < required_streak and @counted_to < boards.size {
    board = boards[@counted_to]
    if board.setup.machine == @setup.machine {
      if board.status is not :good { return }
      @streak += 1
    }

    @counted_to += 1
  }
}
