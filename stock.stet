// The open holds, which boards are under them, and which have shipped.

import bitset { BitSet }
import ./history { Board }
import ./positions { Positions }

pub type Stock {
  // For each open hold, by its defective board's position, the boards that were under it when it
  // opened. One that has had a result since then is left in, but isn't under it.
  holds: Map<Size, Positions> = Map(),
  shipped: BitSet = BitSet.new(),
  // The boards that are under any hold. Those that have shipped are kept apart, since a late defect
  // can recall a great many, and they keep no other board waiting.
  held: Positions = Positions.new(),
  recalled: Positions = Positions.new(),
}

pub fn Stock.new() -> Stock { Stock {} }

pub fn Stock.has_shipped(self, position: Size) -> Bool { @shipped.has(position) }

pub fn Stock.is_recalled(self, position: Size) -> Bool { @recalled.has(position) }

pub fn Stock.is_held(self, position: Size) -> Bool { @held.has(position) }

pub fn Stock.held_boards(self) -> List<Size> { @held.list() }

// Returns the holds that a board is under, as their defective boards' positions, in order.
pub fn Stock.holds_on(self, position: Size) -> List<Size> {
  if not @held.has(position) and not @recalled.has(position) { return [] }
  @holds.keys().filter(defect => @holds[defect].has(position)).sorted()
}

// Takes a board out from under all of its holds, since it now has a result.
pub fn Stock.note_result(edit self, position: Size) {
  @held.remove(position)
  @recalled.remove(position)
}

pub fn Stock.ship(edit self, position: Size) { @shipped.add(position) }

pub fn Stock.open_hold(edit self, boards: [Board], defect: Size, suspects: [Size]) {
  unchecked = suspects.filter(at => not boards[at].has_result())
  hold = Positions.of(unchecked)
  recalled = Positions.of(unchecked.filter(at => @shipped.has(at)))

  @held.add_all(hold)
  @held.remove_all(recalled)
  @recalled.add_all(recalled)
  @holds[defect] = hold
}

// Closes a hold, and returns the boards that were under it and are now under none, in production
// order. Returns none if it wasn't open.
pub fn Stock.release(edit self, boards: [Board], defect: Size) -> List<Size>? {
  var freed = try @holds.swap_remove(defect)
  for _, other in @holds { freed.remove_all(other) }
  @held.remove_all(freed)
  @recalled.remove_all(freed)
  freed.list().filter(at => not boards[at].has_result())
}
