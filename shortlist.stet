// The boards that might be ready, so that listing those doesn't read the whole history.

import ./history { Board }
import ./limits { Limits }
import ./positions { Positions }
import ./setup { Source }
import ./stock { Stock }

pub type Shortlist {
  // A board is here once it's out of doubt, until it ships, is written off or is set aside.
  candidates: Positions = Positions.new(),
  // Boards may wait for ever behind one that's in doubt, and would pile up. So each is set aside,
  // under a source whose limit keeps it waiting.
  set_aside: Map<Source, Positions> = Map(),
}

pub fn Shortlist.new() -> Shortlist { Shortlist {} }

// Returns the candidates, in production order.
pub fn Shortlist.list(self) -> List<Size> { @candidates.list() }

pub fn Shortlist.remove(edit self, position: Size) { @candidates.remove(position) }

// Makes a board a candidate or sets it aside, unless it has shipped, is written off or is in doubt.
fn Shortlist.reconsider(
  edit self,
  boards: [Board],
  stock: Stock,
  doubts: Positions,
  limits: Limits,
  position: Size,
) {
  proved require position < boards.size

  board = boards[position]
  if stock.has_shipped(position) or board.is_written_off() or doubts.has(position) {
    @candidates.remove(position)
  } else if board.status is not :good and limits.blocking_source(boards, position) is some(source) {
    @candidates.remove(position)
    @set_aside.get_or_insert(source, Positions.new()).add(position)
  } else {
    @candidates.add(position)
  }
}

// Removes and returns the boards that were set aside under a source, and are now within its limit.
fn Shortlist.take_freed(edit self, limits: Limits, source: Source) -> List<Size> {
  var waiting = @set_aside.swap_remove(source) else return []
  limit = limits.of(source) else return waiting.list()
  freed = waiting.list_before(limit)
  waiting.remove_all(Positions.of(freed))
  @set_aside[source] = waiting
  freed
}

// Reconsiders the boards that a result or a release affected, and those that the limits of the
// `moved` sources no longer keep waiting.
pub fn Shortlist.update(
  edit self,
  boards: [Board],
  stock: Stock,
  doubts: Positions,
  limits: Limits,
  affected: [Size],
  moved: Set<Source>,
) {
  var pending = copy affected
  for source in moved { pending.extend(@take_freed(limits, source)) }
  for position in pending { @reconsider(boards, stock, doubts, limits, position) }
}
