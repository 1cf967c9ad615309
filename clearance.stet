// Which boards are in doubt, and which they keep waiting. It's kept up to date at each report, so
// that no answer has to be worked out from the whole history.

import ./checks { LastChecks }
import ./history { Board, has_no_good_check, is_recorded }
import ./limits { Limits }
import ./positions { Positions, is_ascending }
import ./shortlist { Shortlist }
import ./standing { is_in_doubt }
import ./stock { Stock }
import ./usage { Usage, longest_break }

pub type Clearance {
  doubts: Positions = Positions.new(),
  limits: Limits = Limits.new(),
  shortlist: Shortlist = Shortlist.new(),
}

pub spec fn Clearance.matches(self, boards: [Board], stock: Stock) -> Bool {
  opaque
  every at: Size { @doubts.includes(at) == is_in_doubt(boards, stock, at) }
}

pub fn Clearance.new() -> Clearance {
  claim every stock: Stock { result.matches([], stock) }

  Clearance {}
}

pub fn Clearance.has_doubt(self, position: Size) -> Bool { @doubts.has(position) }

// Returns whether a board that passed is in doubt, or is behind one that is.
pub fn Clearance.keeps_waiting(self, boards: [Board], position: Size) -> Bool {
  proved require position < boards.size

  @doubts.has(position) or @limits.blocking_source(boards, position) is not none
}

// Returns the boards in doubt, in production order.
pub fn Clearance.list_doubts(self, boards: [Board], stock: Stock) -> List<Size> {
  proved require @matches(boards, stock)
  claim is_ascending(result)
  claim every at: Size { result.has(at) == is_in_doubt(boards, stock, at) }

  @doubts.list()
}

// Returns the boards that might be ready, in production order.
pub fn Clearance.list_candidates(self) -> List<Size> { @shortlist.list() }

// Returns the earlier boards in doubt that lack a good check from a source of the one at
// `position`. Like a defect's trace, it skips the history in which none of those was in use.
pub fn Clearance.awaiting_check(
  self,
  boards: [Board],
  usage: Usage,
  checks: LastChecks,
  position: Size,
) -> List<Size> {
  origin = boards[position].setup
  var followed = copy origin.sources
  followed.retain(source => not checks.has_any_after(source, position))

  // Most of a busy line's boards are from other machines, and can only have these few sources.
  shared = followed.filter(source => usage.only_machine(source) is none)

  var awaiting = List<Size>(), at = position
  while at > 0 and not followed.is_empty() {
    at -= 1
    made_with = boards[at].setup
    if made_with.machine == origin.machine or shared.any(source => made_with.sources.has(source)) {
      if boards[at].status is :good {
        followed.retain(source => not made_with.sources.has(source))
      } else if @doubts.has(at) and followed.has_any(made_with.sources) {
        awaiting.push(at)
      }
    }

    if at % longest_break == 0 { at = usage.skip_back(followed, at) }
  }

  // With the oldest first, a source's limit only has to move once.
  awaiting.reversed()
}

// A new board is in doubt, since no good check comes after it.
pub fn Clearance.note_board(edit self, position: Size) { @doubts.add(position) }

pub fn Clearance.note_shipped(edit self, position: Size) { @shortlist.remove(position) }

// Catches up with a result or a release, given the boards that it affected.
pub fn Clearance.update(
  edit self,
  boards: [Board],
  stock: Stock,
  usage: Usage,
  checks: LastChecks,
  affected: [Size],
) {
  for at in affected {
    if is_doubtful(boards, stock, checks, at) { @doubts.add(at) } else { @doubts.remove(at) }
  }

  moved = @limits.update(boards, usage, checks, @doubts, affected)
  @shortlist.update(boards, stock, @doubts, @limits, affected, moved)
}

fn is_doubtful(boards: [Board], stock: Stock, checks: LastChecks, position: Size) -> Bool {
  proved require position < boards.size and stock.matches(boards) and checks.match_history(boards)
  claim result == is_in_doubt(boards, stock, position)

  if stock.has_shipped(position) or boards[position].has_result() { return false }
  stock.is_held(boards, position)
    or boards[position].status is :on_bench
    or checks.unchecked_source(boards, position) is not none
}
