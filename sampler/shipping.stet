// The calls about holds, standings and shipments. None of them affects sampling.

part of sampler

// Returns the open holds that a board is under, as their defective boards' ids, in production
// order. A board that has a result is under none.
export fn Sampler.holds_on(self, id: BoardId) -> List<BoardId> fails Refusal {
  claim terminates
  claim succeeds == @boards.any(board => board.id == id)
  claim if fails { fails :unknown_board }
  claim if succeeds {
    @is_in_order(result) and every defect, board in @boards {
      result.has(board.id)
        == (is_unchecked(@boards, @positions[id]) and @stock.lists(defect, @positions[id]))
    }
  }

  position = @positions.get(id) else fail :unknown_board
  @ids_at(@stock.holds_on(@boards, position))
}

// Releases the hold that this defective board opened. That isn't a good result, so a later defect
// can hold its boards again.
//
// Returns the boards that were under it and are now under no hold, in production order.
export fn Sampler.release_hold(edit self, id: BoardId) -> List<BoardId> fails ReleaseRefusal {
  claim terminates
  claim succeeds == (@positions.get(id) is some(defect) and (old @stock).holds.has(defect))
  claim if fails {
    if @boards.any(board => board.id == id) { fails :no_open_hold } else { fails :unknown_board }
  }

  claim if fails { identical(self, old self) }

  // It closes that hold and no other, and touches nothing that sampling depends on.
  claim if succeeds {
    not @stock.holds.has(@positions[id]) and @stock.has_same_holds_but(old @stock, @positions[id])
  }

  claim identical(@stock.shipped, old @stock.shipped)
  claim identical(self, Sampler { ..old self, stock: @stock, clearance: @clearance })

  claim if succeeds {
    @is_in_order(result) and every at, board in @boards {
      result.has(board.id)
        == (is_unchecked(@boards, at)
          and (old @stock).lists(@positions[id], at)
          and not @stock.is_under_hold(@boards, at))
    }
  }

  position = @positions.get(id) else fail :unknown_board
  freed = @stock.release(@boards, position) else fail :no_open_hold
  @clearance.update(
    proof_only(@boards),
    proof_only(old @stock),
    @boards,
    @stock,
    @usage,
    @last_checks,
    freed,
  )
  @ids_at(freed)
}

// The first standing that fits the board at `at`. This is read from the history, the open holds and
// the shipments, and not from what's kept for speed.
spec fn standing_of(boards: [Board], stock: Stock, at: Size) -> Standing {
  if at >= boards.size { return :waiting }
  if boards[at].status is :defective { return :defective }
  if boards[at].status is :lost { return :lost }
  if stock.shipped.has(at) and stock.is_under_hold(boards, at) { return :recall }
  if stock.shipped.has(at) { return :shipped }
  if stock.is_under_hold(boards, at) { return :held }
  if boards[at].status is :on_bench { return :on_bench }
  if is_cleared(boards, stock, at) { :ready } else { :waiting }
}

fn Sampler.standing_at(self, position: Size) -> Standing {
  proved require position < @boards.size
  claim result == standing_of(@boards, @stock, position)

  status = @boards[position].status
  if status is :defective { return :defective }
  if status is :lost { return :lost }
  if @stock.is_recalled(@boards, position) { return :recall }
  if @stock.has_shipped(position) { return :shipped }
  if @stock.is_held(@boards, position) { return :held }
  if status is :on_bench { return :on_bench }
  if status is :good { return :ready }
  if @clearance.keeps_waiting(@boards, @stock, position) { :waiting } else { :ready }
}

// Returns a board's standing as of now. Later reports can change it, even from `ready`.
export fn Sampler.standing(self, id: BoardId) -> Standing fails Refusal {
  claim terminates
  claim succeeds == @boards.any(board => board.id == id)
  claim if fails {
    fails :unknown_board
  } else {
    result == standing_of(@boards, @stock, @positions[id])
  }

  @standing_at(@positions.get(id) else fail :unknown_board)
}

// Returns those of these boards that have this standing.
fn Sampler.select(self, candidates: [Size], standing: Standing) -> List<Size> {
  proved require is_ascending(candidates) and every at in candidates { at < @boards.size }
  claim is_ascending(result)
  claim every at: Size {
    result.has(at) == (candidates.has(at) and standing_of(@boards, @stock, at) == standing)
  }

  candidates.filter(at => @standing_at(at) == standing)
}

// Returns the boards that have this standing now, in production order. Boards that have shipped
// don't slow the `ready` and `held` lists, but the others read the whole history.
export fn Sampler.boards_with(self, standing: Standing) -> List<BoardId> {
  claim terminates
  claim @is_in_order(result)
  claim every at, board in @boards {
    result.has(board.id) == (standing_of(@boards, @stock, at) == standing)
  }

  if standing is :held { return @ids_at(@stock.held_boards(@boards)) }
  if standing is :ready {
    return @ids_at(@select(@clearance.list_candidates(@boards, @stock), :ready))
  }

  @ids_at(@select(List.filled_by(@boards.size, at => at), standing))
}

// Returns the boards in doubt, in production order. Each hasn't shipped, has no result, and is
// held, is on the bench, or has a source with no later board found good. These are what boards wait
// for, so chase the oldest. Boards that have shipped don't slow it.
export fn Sampler.boards_in_doubt(self) -> List<BoardId> {
  claim terminates
  claim @is_in_order(result)
  claim every at, board in @boards { result.has(board.id) == is_in_doubt(@boards, @stock, at) }

  // No board is waiting while it's empty.
  claim if result.is_empty() {
    every at in 0..@boards.size { standing_of(@boards, @stock, at) != :waiting }
  }

  @ids_at(@clearance.list_doubts(@boards, @stock))
}

// Reports that a board is being shipped, which is accepted only if it's ready. It can still get a
// result afterward, and a defect can still name it.
export fn Sampler.report_shipped(edit self, id: BoardId) fails ShipmentRefusal {
  claim terminates
  claim succeeds
    == (@positions.get(id) is some(at) and standing_of(@boards, old @stock, at) == :ready)
  claim if fails {
    if not @boards.any(board => board.id == id) {
      fails :unknown_board
    } else if @stock.shipped.has(@positions[id]) {
      fails :already_shipped
    } else {
      fails :not_ready
    }
  }

  claim if fails { identical(self, old self) }

  // Checking a board that's in doubt can't recall this one.
  claim if succeeds {
    every other: Size {
      if is_in_doubt(@boards, old @stock, other) { not is_suspect(@boards, other, @positions[id]) }
    }
  }

  // It ships that board and no other, and touches no hold, nor anything that sampling depends on.
  claim if succeeds {
    every at: Size {
      @stock.shipped.has(at) == ((old @stock).shipped.has(at) or at == @positions[id])
    }
  }

  claim identical(@stock.holds, old @stock.holds)
  claim identical(self, Sampler { ..old self, stock: @stock, clearance: @clearance })

  position = @positions.get(id) else fail :unknown_board
  if @stock.has_shipped(position) { fail :already_shipped }
  if @standing_at(position) is not :ready { fail :not_ready }
  proof cleared_board_is_not_last_off(@boards, @stock, position)
  @stock.ship(@boards, position)
  @clearance.note_shipped(@boards, proof_only(old @stock), @stock, position)
}
