// The calls about holds, standings and shipments. None of them affects sampling.

part of sampler

// Nothing that sampling depends on has changed.
spec fn Sampler.samples_as(self, before: Sampler) -> Bool {
  identical(self, Sampler { ..before, ledger: @ledger, clearance: @clearance })
    and @ledger.is_same_but_for_stock(before.ledger)
}

// Returns the open holds that a board is under, as their defective boards' ids, in production
// order. A board that has a result is under none.
export fn Sampler.holds_on(self, id: BoardId) -> List<BoardId> fails Refusal {
  claim terminates
  claim succeeds == @ledger.boards.any(board => board.id == id)
  claim if fails { fails :unknown_board }
  claim if succeeds {
    @is_in_order(result) and every defect, board in @ledger.boards {
      result.has(board.id)
        == (is_unchecked(@ledger.boards, @positions[id])
          and @ledger.stock.lists(defect, @positions[id]))
    }
  }

  position = @positions.get(id) else fail :unknown_board
  @ids_at(@ledger.stock.holds_on(@ledger.boards, position))
}

// Releases the hold that this defective board opened. That isn't a good result, so a later defect
// can hold its boards again.
//
// Returns the boards that were under it and are now under no hold, in production order.
export fn Sampler.release_hold(edit self, id: BoardId) -> List<BoardId> fails ReleaseRefusal {
  claim terminates
  claim succeeds == (@positions.get(id) is some(defect) and (old @ledger.stock).holds.has(defect))
  claim if fails {
    if @ledger.boards.any(board => board.id == id) {
      fails :no_open_hold
    } else {
      fails :unknown_board
    }
  }

  claim if fails { identical(self, old self) }

  // It closes that hold and no other, and touches nothing that sampling depends on.
  claim if succeeds {
    not @ledger.stock.holds.has(@positions[id])
      and @ledger.stock.has_same_holds_but(old @ledger.stock, @positions[id])
  }

  claim identical(@ledger.stock.shipped, old @ledger.stock.shipped)
  claim @samples_as(old self)

  claim if succeeds {
    @is_in_order(result) and every at, board in @ledger.boards {
      result.has(board.id)
        == (is_unchecked(@ledger.boards, at)
          and (old @ledger.stock).lists(@positions[id], at)
          and not @ledger.stock.is_under_hold(@ledger.boards, at))
    }
  }

  position = @positions.get(id) else fail :unknown_board
  freed = @ledger.release(position) else fail :no_open_hold
  @clearance.reassess(proof_only(old @ledger), @ledger, freed)
  @ids_at(freed)
}

// The first standing that fits the board at `at`. This is read from the history, the open holds and
// the shipments, and not from what's kept for speed.
spec fn standing_of(ledger: Ledger, at: Size) -> Standing {
  boards = ledger.boards
  stock = ledger.stock
  if at >= boards.size { return :waiting }
  if boards[at].status is :defective { return :defective }
  if boards[at].status is :lost { return :lost }
  if stock.shipped.has(at) and stock.is_under_hold(boards, at) { return :recall }
  if stock.shipped.has(at) { return :shipped }
  if stock.is_under_hold(boards, at) { return :held }
  if boards[at].status is :on_bench { return :on_bench }
  if is_cleared(ledger, at) { :ready } else { :waiting }
}

fn Sampler.standing_at(self, position: Size) -> Standing {
  proved require position < @ledger.boards.size
  claim result == standing_of(@ledger, position)

  status = @ledger.boards[position].status
  if status is :defective { return :defective }
  if status is :lost { return :lost }
  if @ledger.stock.is_recalled(@ledger.boards, position) { return :recall }
  if @ledger.stock.has_shipped(position) { return :shipped }
  if @ledger.stock.is_held(@ledger.boards, position) { return :held }
  if status is :on_bench { return :on_bench }
  if status is :good { return :ready }
  if @clearance.keeps_waiting(@ledger, position) { :waiting } else { :ready }
}

// Returns a board's standing as of now. Later reports can change it, even from `ready`.
export fn Sampler.standing(self, id: BoardId) -> Standing fails Refusal {
  claim terminates
  claim succeeds == @ledger.boards.any(board => board.id == id)
  claim if fails { fails :unknown_board } else { result == standing_of(@ledger, @positions[id]) }

  @standing_at(@positions.get(id) else fail :unknown_board)
}

// Returns those of these boards that have this standing.
fn Sampler.select(self, candidates: [Size], standing: Standing) -> List<Size> {
  proved require is_ascending(candidates) and every at in candidates { at < @ledger.boards.size }
  claim is_ascending(result)
  claim every at: Size {
    result.has(at) == (candidates.has(at) and standing_of(@ledger, at) == standing)
  }

  candidates.filter(at => @standing_at(at) == standing)
}

// Returns the boards that have this standing now, in production order. Boards that have shipped
// don't slow the `ready` and `held` lists, but the others read the whole history.
export fn Sampler.boards_with(self, standing: Standing) -> List<BoardId> {
  claim terminates
  claim @is_in_order(result)
  claim every at, board in @ledger.boards {
    result.has(board.id) == (standing_of(@ledger, at) == standing)
  }

  if standing is :held { return @ids_at(@ledger.stock.held_boards(@ledger.boards)) }
  if standing is :ready {
    return @ids_at(@select(@clearance.list_candidates(@ledger), :ready))
  }

  @ids_at(@select(List.filled_by(@ledger.boards.size, at => at), standing))
}

// Returns the boards in doubt, in production order. Each hasn't shipped, has no result, and is
// held, is on the bench, or has a source with no later board found good. These are what boards wait
// for, so chase the oldest. Boards that have shipped don't slow it.
export fn Sampler.boards_in_doubt(self) -> List<BoardId> {
  claim terminates
  claim @is_in_order(result)
  claim every at, board in @ledger.boards { result.has(board.id) == is_in_doubt(@ledger, at) }

  // No board is waiting while it's empty.
  claim if result.is_empty() {
    every at in 0..@ledger.boards.size { standing_of(@ledger, at) != :waiting }
  }

  @ids_at(@clearance.list_doubts(@ledger))
}

// Reports that a board is being shipped, which is accepted only if it's ready. It can still get a
// result afterward, and a defect can still name it.
export fn Sampler.report_shipped(edit self, id: BoardId) fails ShipmentRefusal {
  claim terminates
  claim succeeds == (@positions.get(id) is some(at) and standing_of(old @ledger, at) == :ready)
  claim if fails {
    if not @ledger.boards.any(board => board.id == id) {
      fails :unknown_board
    } else if @ledger.stock.shipped.has(@positions[id]) {
      fails :already_shipped
    } else {
      fails :not_ready
    }
  }

  claim if fails { identical(self, old self) }

  // Checking a board that's in doubt can't recall this one.
  claim if succeeds {
    every other: Size {
      if is_in_doubt(old @ledger, other) { not is_suspect(@ledger.boards, other, @positions[id]) }
    }
  }

  // It ships that board and no other, and touches no hold, nor anything that sampling depends on.
  claim if succeeds {
    every at: Size {
      @ledger.stock.shipped.has(at) == ((old @ledger.stock).shipped.has(at) or at == @positions[id])
    }
  }

  claim identical(@ledger.stock.holds, old @ledger.stock.holds)
  claim @samples_as(old self)

  position = @positions.get(id) else fail :unknown_board
  if @ledger.stock.has_shipped(position) { fail :already_shipped }
  if @standing_at(position) is not :ready { fail :not_ready }
  proof cleared_board_is_not_last_off(@ledger, position)
  @ledger.ship(position)
  @clearance.note_shipped(proof_only(old @ledger), @ledger, position)
}
