// The open holds, which boards are under them, and which have shipped.

import bitset { BitSet }
import ./history { Board, is_changed_at, is_unchecked }
import ./positions { Positions, is_ascending }

pub type Stock {
  // For each open hold, by its defective board's position, the boards that were under it when it
  // opened. One that has had a result since then is left in, but isn't under it.
  pub readonly holds: Map<Size, Positions> = Map(),
  pub readonly shipped: BitSet = BitSet.new(),
  // The boards that are under any hold. Those that have shipped are kept apart, since a late defect
  // can recall a great many, and they keep no other board waiting.
  held: Positions = Positions.new(),
  recalled: Positions = Positions.new(),
}

// The hold for the defect at position `defect` is open, and lists the board at `at`.
pub spec fn Stock.lists(self, defect: Size, at: Size) -> Bool {
  @holds.get(defect) is some(hold) and hold.includes(at)
}

// The board at `at` has no result, and an open hold lists it.
pub spec fn Stock.is_under_hold(self, boards: [Board], at: Size) -> Bool {
  is_unchecked(boards, at) and any defect, _ in @holds { @lists(defect, at) }
}

pub spec fn Stock.has_same_holds_but(self, before: Stock, defect: Size) -> Bool {
  every other: Size {
    other == defect or identical(@holds.get(other), before.holds.get(other))
  }
}

// It only knows of boards in the history, and `held` and `recalled` are up to date.
pub spec fn Stock.matches(self, boards: [Board]) -> Bool {
  opaque
  (every defect, hold in @holds {
    defect < boards.size and boards[defect].status is :defective and every at: Size {
      if hold.includes(at) { at < boards.size }
    }
  })
    and (every at: Size {
      if @shipped.has(at) { at < boards.size }
    })
    and (every at: Size {
      @held.includes(at) == (@is_under_hold(boards, at) and not @shipped.has(at))
    })
    and (every at: Size {
      @recalled.includes(at) == (@is_under_hold(boards, at) and @shipped.has(at))
    })
}

// A new board, or a fetch, changes no hold.
pub proof fn stock_stays(stock: Stock, before: [Board], after: [Board]) {
  require stock.matches(before) and before.size <= after.size
  require every at, board in before {
    after[at].status == board.status or (board.status is :passed and after[at].status is :on_bench)
  }

  claim stock.matches(after)
}

pub fn Stock.new() -> Stock {
  claim result.matches([]) and result.holds.is_empty()
  claim every at: Size { not result.shipped.has(at) }

  Stock {}
}

pub fn Stock.has_shipped(self, position: Size) -> Bool { @shipped.has(position) }

pub fn Stock.is_recalled(self, boards: [Board], position: Size) -> Bool {
  proved require @matches(boards)
  claim result == (@is_under_hold(boards, position) and @shipped.has(position))

  @recalled.has(position)
}

pub fn Stock.is_held(self, boards: [Board], position: Size) -> Bool {
  proved require @matches(boards)
  claim result == (@is_under_hold(boards, position) and not @shipped.has(position))

  @held.has(position)
}

pub fn Stock.held_boards(self, boards: [Board]) -> List<Size> {
  proved require @matches(boards)
  claim is_ascending(result)
  claim every at: Size {
    result.has(at) == (@is_under_hold(boards, at) and not @shipped.has(at))
  }

  @held.list()
}

// Returns the holds that a board is under, as their defective boards' positions, in order.
pub fn Stock.holds_on(self, boards: [Board], position: Size) -> List<Size> {
  proved require @matches(boards) and position < boards.size
  claim every defect: Size {
    result.has(defect) == (is_unchecked(boards, position) and @lists(defect, position))
  }

  claim is_ascending(result) and every defect in result { defect < boards.size }

  if not @held.has(position) and not @recalled.has(position) { return [] }
  @holds.keys().filter(defect => @holds[defect].has(position)).sorted()
}

// Takes a board out from under all of its holds, since it now has a result.
pub fn Stock.note_result(
  edit self,
  before: ProofOnly<List<Board>>,
  boards: [Board],
  position: Size,
) {
  proved require @matches(before) and position < boards.size
  proved require is_changed_at(before, boards, position, boards[position].status)
  proved require before[position].status is not :defective and not is_unchecked(boards, position)
  claim @matches(boards) and not @holds.has(position)
  claim identical(@holds, old @holds) and identical(@shipped, old @shipped)

  @held.remove(position)
  @recalled.remove(position)
}

pub fn Stock.ship(edit self, boards: [Board], position: Size) {
  proved require @matches(boards)
    and position < boards.size
    and not @is_under_hold(boards, position)
  claim @matches(boards) and identical(@holds, old @holds)
  claim every at: Size {
    @shipped.has(at) == ((old @shipped).has(at) or at == position)
  }

  @shipped.add(position)
}

// Opens a defect's hold, on those of its suspects that have no result.
pub fn Stock.open_hold(edit self, boards: [Board], defect: Size, suspects: [Size]) {
  proved require @matches(boards) and defect < boards.size and boards[defect].status is :defective
  proved require not @holds.has(defect) and every at in suspects { at < boards.size }
  claim @matches(boards) and identical(@shipped, old @shipped)
  claim @holds.has(defect)
  claim every at: Size {
    @lists(defect, at) == (suspects.has(at) and is_unchecked(boards, at))
  }

  claim @has_same_holds_but(old self, defect)

  unchecked = suspects.filter(at => not boards[at].has_result())
  hold = Positions.of(unchecked)
  recalled = Positions.of(unchecked.filter(at => @shipped.has(at)))

  @held.add_all(hold)
  @held.remove_all(recalled)
  @recalled.add_all(recalled)
  @holds[defect] = hold
}

// Closes a hold, and returns the boards that were under it and are now under none, in production
// order. Returns none if it wasn't open.
pub fn Stock.release(edit self, boards: [Board], defect: Size) -> List<Size>? {
  proved require @matches(boards)
  claim (result is not none) == (old @holds).has(defect)
  claim if result is none { identical(self, old self) }
  claim @matches(boards) and identical(@shipped, old @shipped)
  claim not @holds.has(defect)
  claim @has_same_holds_but(old self, defect)

  claim if result is some(freed) {
    is_ascending(freed) and every at: Size {
      freed.has(at)
        == (is_unchecked(boards, at)
          and (old self).lists(defect, at)
          and not @is_under_hold(boards, at))
    }
  }

  var freed = try @holds.swap_remove(defect)
  for _, other in @holds {
    invariant every at: Size {
      freed.includes(at)
        == ((old self).lists(defect, at)
          and every key, hold in @holds { _rest.has(key) or not hold.includes(at) })
    }

    freed.remove_all(other)
  }

  @held.remove_all(freed)
  @recalled.remove_all(freed)
  freed.list().filter(at => not boards[at].has_result())
}
