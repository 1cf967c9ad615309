// What's remembered about each board. A history is a list of boards in production order.

import ./setup { MachineId, Setup, Source }
import ./usage { Usage }

pub type BoardId = u64

// `passed` went by without a check, and `on_bench` is waiting for its result. A passed board that's
// fetched is then `on_bench`. `lost` is a result that's neither good nor a defect.
pub type Status = passed | on_bench | good | defective | lost

pub data Board {
  id: BoardId,
  // A setup can have hundreds of reels, so the boards that are made with it share one copy.
  setup: Frozen<Setup>,
  status: Status,
  // Whether the line was told to inspect it when it was made. Its status stops showing that once
  // it's fetched or has a result.
  was_sampled: ProofOnly<Bool>,
}

pub fn Board.has_result(self) -> Bool { @status is :good | :defective | :lost }

// Returns whether the board can never be ready, whatever is reported later.
pub fn Board.is_written_off(self) -> Bool { @status is :defective | :lost }

// The board at `at` has no result.
pub spec fn is_unchecked(boards: [Board], at: Int) -> Bool {
  0 <= at < boards.size and boards[at].status is :passed | :on_bench
}

// The board at `at` was made with this machine or reel.
pub spec fn is_from(boards: [Board], source: Source, at: Int) -> Bool {
  0 <= at < boards.size and boards[at].setup.sources.has(source)
}

// The board at `position` now has this status, and nothing else has changed.
pub spec fn is_changed_at(before: [Board], after: [Board], position: Int, status: Status) -> Bool {
  0 <= position < before.size and after.size == before.size and every at, board in before {
    identical(after[at], if at == position { Board { ..board, status } } else { board })
  }
}

// The history may have grown, but its boards have the same sources, and the same ones are good.
pub spec fn has_same_good_boards(before: [Board], after: [Board]) -> Bool {
  before.size <= after.size and every at, board in after {
    if at < before.size {
      identical(board.setup, before[at].setup)
        and (board.status is :good) == (before[at].status is :good)
    } else {
      board.status is not :good
    }
  }
}

// The board with this id now has this status, and nothing else has changed.
pub spec fn has_new_status(before: [Board], after: [Board], id: BoardId, status: Status) -> Bool {
  after.size == before.size and every at, board in before {
    identical(after[at], if board.id == id { Board { ..board, status } } else { board })
  }
}

// The board at `at` is the last that this machine made before the position `end`.
pub spec fn is_last_made(boards: [Board], machine: MachineId, at: Int, end: Int) -> Bool {
  0 <= at < end <= boards.size
    and boards[at].setup.machine == machine
    and every later in at + 1..end { boards[later].setup.machine != machine }
}

// The board at `at` is this machine's last. It was passed, has no result and hasn't been fetched.
pub spec fn needs_last_off_check(boards: [Board], machine: MachineId, at: Int) -> Bool {
  is_last_made(boards, machine, at, boards.size) and boards[at].status is :passed
}

// The board with this id needed the machine's last-off check, and is now on the bench. No other
// board has changed. Nothing ever makes a board `passed` again, so it can't be fetched twice.
pub spec fn was_fetched(before: [Board], after: [Board], machine: MachineId, id: BoardId) -> Bool {
  has_new_status(before, after, id, :on_bench)
    and any at, board in before { board.id == id and needs_last_off_check(before, machine, at) }
}

// Wherever a machine's reels changed, the board before was sent to the bench or has a result.
pub spec fn has_no_unchecked_reel_end(boards: [Board]) -> Bool {
  every next, board in boards {
    every at in 0..next {
      if is_last_made(boards, board.setup.machine, at, next) and boards[at].status is :passed {
        boards[at].setup.sources == board.setup.sources
      }
    }
  }
}

// Every use of a source in the history is on record.
pub spec fn is_recorded(boards: [Board], usage: Usage) -> Bool {
  every at, board in boards {
    every source in board.setup.sources {
      usage.has(source, at) and usage.has_fed(source, board.setup.machine)
    }
  }
}

// No board from `source` in `from..to` has been found good.
pub spec fn has_no_good_check(boards: [Board], source: Source, from: Int, to: Int) -> Bool {
  every at, board in boards {
    if from <= at < to and board.status is :good { not is_from(boards, source, at) }
  }
}

// The board at `at` isn't known to be good, and has a source in common with the defective one that
// had no good check after the first and before the second.
pub spec fn is_suspect(boards: [Board], defect: Int, at: Int) -> Bool {
  0 <= defect < boards.size
    and 0 <= at < boards.size
    and boards[at].status is not :good
    and any source in boards[defect].setup.sources {
      is_from(boards, source, at) and has_no_good_check(boards, source, at + 1, defect)
    }
}

// From the defective board on, each of its machine's boards is a suspect unless it was found good.
pub proof fn defect_names_its_machine(boards: [Board], defect: Size) {
  require defect < boards.size
  claim every at in defect..boards.size {
    if boards[at].setup.machine == boards[defect].setup.machine and boards[at].status is not :good {
      is_suspect(boards, defect, at)
    }
  }
}
