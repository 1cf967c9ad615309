// Where a board in doubt stops each machine and reel from clearing others. With these at hand, a
// board's standing takes one lookup for each of its sources, however many boards are in doubt.

import ./checks { LastChecks, find_last_checks }
import ./history { Board }
import ./positions { Positions }
import ./setup { Source }
import ./usage { Usage, longest_break }

// The positions of a source's first board in doubt, and of its last good check before that one. It
// clears no board from that check on.
data Limit { check: Size, doubt: Size }

// A source only needs a limit if one of its good checks comes after a board in doubt. So while
// results come in order, a machine that shares no reel has none.
pub type Limits { of_source: Map<Source, Limit> = Map() }

pub fn Limits.new() -> Limits { Limits {} }

// Returns the position from which a source clears no board, if it has a limit.
pub fn Limits.of(self, source: Source) -> Size? { @of_source.get(source)?.check }

// Returns a source whose limit keeps this board waiting, if there is one.
pub fn Limits.blocking_source(self, boards: [Board], position: Size) -> Source? {
  proved require position < boards.size

  for source in boards[position].setup.sources {
    if @of(source) is some(limit) and limit <= position { return source }
  }

  none
}

// Gives these sources the limits that a board in doubt sets.
fn Limits.stop_at(
  edit self,
  boards: [Board],
  usage: Usage,
  take sources: Set<Source>,
  doubt: Size,
) {
  var found = Map<Source, Size>()
  find_last_checks(edit found, boards, usage, sources, doubt)
  for source, check in found { @of_source[source] = Limit { check, doubt } }
}

// Finds these sources' limits again, from their first boards in doubt at `from` or later. Like a
// defect's trace, it skips the history in which none of them was in use.
fn Limits.find_from(
  edit self,
  boards: [Board],
  usage: Usage,
  checks: LastChecks,
  doubts: Positions,
  take followed: Set<Source>,
  from: Size,
) {
  for source in followed { @of_source.swap_remove(source) }

  var position = from
  while position < boards.size and not followed.is_empty() {
    if doubts.has(position) {
      reached = followed.filter(source => boards[position].setup.sources.has(source))
      followed.remove_all(reached)
      @stop_at(
        boards,
        usage,
        reached.filter(source => checks.has_any_after(source, position)),
        position,
      )
    }

    position += 1
    if position % longest_break == 0 {
      position = usage.skip_forward(followed, position, boards.size)
    }
  }
}

// Returns whether news of the board at `position` may move the limit of this source of its.
fn Limits.may_move(
  self,
  checks: LastChecks,
  source: Source,
  position: Size,
  is_in_doubt: Bool,
) -> Bool {
  if @of_source.get(source) is some(limit) {
    if is_in_doubt { position < limit.doubt } else { limit.check <= position <= limit.doubt }
  } else {
    is_in_doubt and checks.has_any_after(source, position)
  }
}

// Catches up with a result or a release, given the boards that it affected. Returns the sources
// whose limits may have moved.
pub fn Limits.update(
  edit self,
  boards: [Board],
  usage: Usage,
  checks: LastChecks,
  doubts: Positions,
  affected: [Size],
) -> Set<Source> {
  var moved = Set<Source>()
  for position in affected {
    is_in_doubt = doubts.has(position)
    moving = boards[position].setup.sources.filter(
      source => @may_move(checks, source, position, is_in_doubt)
    )
    moved.add_all(moving)
    @find_from(boards, usage, checks, doubts, moving, position)
  }

  moved
}
