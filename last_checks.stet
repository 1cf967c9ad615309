// How far the good checks of each machine and reel vouch for its boards.
// The map at the top of clearance.stet shows where this fits.

import ./history {
  Board, has_no_good_check, has_same_good_boards, is_changed_at, is_from, is_recorded,
}
import ./setup { Source }
import ./usage { Usage }

// No board from `source` after `at` and before `end` was found good. The one at `at` was, unless
// that's 0.
pub spec fn is_last_check(boards: [Board], source: Source, at: Int, end: Int) -> Bool {
  has_no_good_check(boards, source, at + 1, end)
    and (at == 0
      or (0 < at < end <= boards.size
        and boards[at].status is :good
        and is_from(boards, source, at)))
}

fn record_check(edit found: Map<Source, Size>, sources: Set<Source>, position: Size) {
  claim every source: Source {
    found.get(source) == if sources.has(source) { position } else { (old found).get(source) }
  }

  for checked in sources { found[checked] = position }
}

// Records each of these sources' last good check before the position `end`. One that had none gets
// 0, since no board comes before that.
pub fn find_last_checks(
  edit found: Map<Source, Size>,
  boards: [Board],
  usage: Usage,
  take followed: Set<Source>,
  end: Size,
) {
  proved require end <= boards.size and is_recorded(boards, usage)
  claim terminates
  claim every source: Source {
    if (old followed).has(source) {
      found.get(source) is some(at) and is_last_check(boards, source, at, end)
    } else {
      found.get(source) == (old found).get(source)
    }
  }

  record_check(edit found, followed, 0)
  var position = end
  while usage.step_back(followed, position) is some(next) {
    invariant position <= end
    invariant every source: Source {
      if followed.has(source) {
        (old followed).has(source)
          and found.get(source) == 0
          and has_no_good_check(boards, source, position, end)
      } else if (old followed).has(source) {
        found.get(source) is some(at) and is_last_check(boards, source, at, end)
      } else {
        found.get(source) == (old found).get(source)
      }
    }

    position = next
    board = boards[position]
    if board.status is :good {
      checked = followed.filter(source => board.setup.sources.has(source))
      record_check(edit found, checked, position)
      followed.remove_all(checked)
    }
  }
}

// The position of each source's newest good board.
pub type LastChecks { newest: Map<Source, Size> = Map() }

pub spec fn LastChecks.matches(self, boards: [Board]) -> Bool {
  opaque
  every source: Source {
    is_last_check(boards, source, @newest.get(source) else 0, boards.size)
  }
}

// Only a change in which boards are good matters.
pub proof fn last_checks_stay(checks: LastChecks, before: [Board], after: [Board]) {
  require checks.matches(before) and has_same_good_boards(before, after)
  claim checks.matches(after)
}

pub fn LastChecks.new() -> LastChecks {
  claim result.matches([])

  LastChecks {}
}

fn LastChecks.of(self, source: Source) -> Size { @newest.get(source) else 0 }

// Returns whether a source has had a good check since the board at `position`.
pub fn LastChecks.has_any_after(self, boards: [Board], source: Source, position: Size) -> Bool {
  claim if @matches(boards) {
    result == not has_no_good_check(boards, source, position + 1, boards.size)
  }

  @of(source) > position
}

// Returns whether each of this board's sources has had a good check since it.
pub fn LastChecks.has_all_after(self, boards: [Board], position: Size) -> Bool {
  proved require position < boards.size and @matches(boards)
  claim result == every source in boards[position].setup.sources {
    not has_no_good_check(boards, source, position + 1, boards.size)
  }

  boards[position].setup.sources.all(source => @has_any_after(boards, source, position))
}

pub fn LastChecks.note_good(
  edit self,
  before: ProofOnly<List<Board>>,
  boards: [Board],
  position: Size,
) {
  proved require @matches(before) and is_changed_at(before, boards, position, :good)
  claim @matches(boards)

  sources = boards[position].setup.sources
  for checked in sources {
    invariant every source: Source {
      was = (old @newest).get(source) else 0
      (@newest.get(source) else 0)
        == if sources.has(source) and not _rest.has(source) { max(was, position) } else { was }
    }

    edit newest = @newest.get_or_insert(checked, 0)
    newest = max(newest, position)
  }
}

// A board that had been found good is now defective, so its sources fall back on earlier checks.
pub fn LastChecks.note_overruled(
  edit self,
  before: ProofOnly<List<Board>>,
  boards: [Board],
  usage: Usage,
  position: Size,
) {
  proved require @matches(before) and is_changed_at(before, boards, position, :defective)
  proved require is_recorded(boards, usage)
  claim @matches(boards)

  falling_back = boards[position].setup.sources.filter(source => @of(source) == position)
  find_last_checks(edit @newest, boards, usage, falling_back, position)
}
