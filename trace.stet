// Finds the boards that a defect names. The rule for that is `is_suspect`, in history.stet.

import ./history { Board, has_no_good_check, is_from, is_recorded, is_suspect }
import ./positions { is_ascending }
import ./setup { Source }
import ./usage { Usage }

// Returns the positions of the boards that the defect at position `defect` names, in production
// order. For each of its sources, those are the boards from that source since its last good check
// before the defect, right up to the newest, apart from any that were themselves found good.
pub fn trace_suspects(boards: [Board], usage: Usage, defect: Size) -> List<Size> {
  proved require defect < boards.size and is_recorded(boards, usage)
  claim is_ascending(result)
  claim every at: Size { result.has(at) == is_suspect(boards, defect, at) }

  var suspects = trace_back(boards, usage, defect)
  trace_forward(edit suspects, boards, usage, defect)
  suspects
}

// These are the defective board's sources that have had no good check from `position` up to it.
spec fn is_followed(boards: [Board], defect: Int, sources: Set<Source>, position: Int) -> Bool {
  0 <= defect < boards.size and every source: Source {
    sources.has(source)
      == (is_from(boards, source, defect) and has_no_good_check(boards, source, position, defect))
  }
}

// Returns the suspects from before the defect. Each source is followed back to its last good check.
fn trace_back(boards: [Board], usage: Usage, defect: Size) -> List<Size> {
  proved require defect < boards.size and is_recorded(boards, usage)
  claim is_ascending(result)
  claim every at: Size {
    result.has(at) == (at < defect and is_suspect(boards, defect, at))
  }

  var followed = copy boards[defect].setup.sources
  var suspects = List<Size>(), position = defect
  while usage.step_back(followed, position) is some(next) {
    invariant position <= defect and is_followed(boards, defect, followed, position)
    invariant every at in position..defect {
      if is_suspect(boards, defect, at) { suspects.has(at) }
    }

    invariant every at in suspects { position <= at < defect and is_suspect(boards, defect, at) }
    invariant every later in 0..suspects.size {
      every earlier in 0..later { suspects[earlier] > suspects[later] }
    }

    position = next
    board = boards[position]
    if board.status is :good {
      followed.retain(source => not board.setup.sources.has(source))
    } else if followed.has_any(board.setup.sources) {
      suspects.push(position)
    }
  }

  suspects.reverse()
  suspects
}

// Adds the suspects from the defect on. Here a good check clears only its own board, since a fault
// can come and go.
fn trace_forward(edit suspects: List<Size>, boards: [Board], usage: Usage, defect: Size) {
  proved require defect < boards.size and is_recorded(boards, usage)
  proved require is_ascending(suspects)
  proved require every at: Size {
    suspects.has(at) == (at < defect and is_suspect(boards, defect, at))
  }

  claim is_ascending(suspects)
  claim every at: Size { suspects.has(at) == is_suspect(boards, defect, at) }

  origin = boards[defect].setup
  var position = defect
  while usage.step_forward(origin.sources, position, boards.size) is some(next) {
    invariant defect <= position <= boards.size and is_ascending(suspects)
    invariant every at in 0..position {
      if is_suspect(boards, defect, at) { suspects.has(at) }
    }

    invariant every at in suspects { at < position and is_suspect(boards, defect, at) }

    board = boards[next]
    if board.status is not :good and board.setup.shares_source(origin.value) { suspects.push(next) }
    position = next + 1
  }
}
