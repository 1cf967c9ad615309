// How far the good checks of each machine and reel vouch for its boards.

import ./history { Board }
import ./setup { Source }
import ./usage { Usage, longest_break }

// Records each of these sources' last good check before the position `end`. One that had none gets
// 0, since no board comes before that. Like a defect's trace, it skips the history in which none of
// them was in use.
fn find_last_checks(
  edit found: Map<Source, Size>,
  boards: [Board],
  usage: Usage,
  take followed: Set<Source>,
  end: Size,
) {
  for source in followed { found[source] = 0 }

  var position = end
  while position > 0 and not followed.is_empty() {
    position -= 1
    board = boards[position]
    if board.status is :good {
      checked = followed.intersection(board.setup.sources)
      for source in checked { found[source] = position }
      followed.remove_all(checked)
    }

    if position % longest_break == 0 { position = usage.skip_back(followed, position) }
  }
}

// The position of each source's newest good board.
pub type LastChecks { newest: Map<Source, Size> = Map() }

pub fn LastChecks.new() -> LastChecks { LastChecks {} }

fn LastChecks.of(self, source: Source) -> Size { @newest.get(source) else 0 }

// Returns a source of this board that has had no good check since it, if there is one.
pub fn LastChecks.unchecked_source(self, boards: [Board], position: Size) -> Source? {
  for source in boards[position].setup.sources {
    if @of(source) <= position { return source }
  }

  none
}

pub fn LastChecks.note_good(edit self, boards: [Board], position: Size) {
  for source in boards[position].setup.sources {
    edit newest = @newest.get_or_insert(source, 0)
    newest = max(newest, position)
  }
}

// A board that had been found good is now defective, so its sources fall back on earlier checks.
pub fn LastChecks.note_overruled(edit self, boards: [Board], usage: Usage, position: Size) {
  lost = boards[position].setup.sources.filter(source => @of(source) == position)
  find_last_checks(edit @newest, boards, usage, lost, position)
}

// A blocker is a board that's held, is on the bench or needs a last-off check. For each source that
// has one, this has its last good check before the first. It clears no board from there on.
pub type Limits { of_source: Map<Source, Size> }

// `blockers` has their positions, in production order.
pub fn Limits.new(boards: [Board], usage: Usage, blockers: [Size]) -> Limits {
  var of_source = Map<Source, Size>()
  for blocker in blockers {
    newly_blocked = boards[blocker].setup.sources.filter(source => not of_source.has(source))
    find_last_checks(edit of_source, boards, usage, newly_blocked, blocker)
  }

  Limits { of_source }
}

// Returns whether a board comes before the limit of each of its sources that has one.
pub fn Limits.allow(self, boards: [Board], position: Size) -> Bool {
  boards[position].setup.sources.all(source => {
    if @of_source.get(source) is some(limit) { position < limit } else { true }
  })
}
