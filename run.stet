// One machine's sampling, since it last went back to full inspection.

import ./history { Board, MachineId }

pub data Run {
  machine: MachineId,
  // How many good boards the machine has made in a row, from the start of the run.
  streak: Size = 0,
  // The position in the history of the first board that the streak hasn't looked past.
  counted_to: Size,
  passed_in_a_row: Size = 0,
}

// Begins at full inspection, with the board that will have the position `start`.
pub fn Run.new(machine: MachineId, start: Size) -> Run { Run { machine, counted_to: start } }

// Extends the streak in production order, as far as the results allow. It stops at a board whose
// result is still out, however many later ones are good.
pub fn Run.count_streak(edit self, boards: [Board], required_streak: Int) {
  while @streak < required_streak and @counted_to < boards.size {
    board = boards[@counted_to]
    if board.machine == @machine {
      if board.status is not :good { return }
      @streak += 1
    }

    @counted_to += 1
  }
}
