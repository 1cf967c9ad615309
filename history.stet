// What's remembered about each board. A history is a list of boards in production order.

import ./setup { Setup }

pub type BoardId = u64

// `passed` went by without a check, and `on_bench` is waiting for its result.
pub type Status = passed | on_bench | good | defective

// A setup can have hundreds of reels, so the boards that are made with it share one copy.
pub data Board { id: BoardId, setup: Frozen<Setup>, status: Status }

// Returns the boards that the defect at position `defect` puts in doubt, in production order. For
// each of its sources, those are the boards from that source since its last good check before the
// defect, right up to the newest, apart from any that were themselves found good.
pub fn trace_suspects(boards: [Board], defect: Size) -> List<BoardId> {
  origin = boards[defect].setup
  var suspects = List<BoardId>()

  // Going back, each source is followed until a good check clears it.
  var followed = copy origin.sources
  for position in reverse 0..defect {
    if followed.is_empty() { break }
    board = boards[position]
    if board.status is :good {
      followed.retain(source => not board.setup.sources.has(source))
    } else if followed.has_any(board.setup.sources) {
      suspects.push(board.id)
    }
  }

  suspects.reverse()

  // Going forward, a good check clears only its own board, since a fault can come and go.
  for board in boards[defect..] {
    if board.status is not :good and board.setup.shares_source(origin.value) {
      suspects.push(board.id)
    }
  }

  suspects
}
