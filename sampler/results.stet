// The calls that give a board its result: good, defective or lost.

part of sampler

// Reports that a board was inspected and found good. Results may come in any order.
export fn Sampler.report_good(edit self, id: BoardId) fails Refusal {
  claim terminates
  claim @plan == old @plan
  claim succeeds == (@positions.get(id) is some(at) and is_unchecked(old @boards, at))
  claim if fails {
    if (old @boards).any(board => board.id == id) {
      fails :already_checked
    } else {
      fails :unknown_board
    }
  }

  claim if fails { identical(self, old self) }
  claim if succeeds { has_new_status(old @boards, @boards, id, :good) }
  claim identical(@stock.holds, old @stock.holds) and identical(@stock.shipped, old @stock.shipped)
  claim every machine, run in @runs {
    (old @runs).get(machine) is some(last)
      and run.start == last.start
      and identical(run.setup, last.setup)
      and run.owes_check == last.owes_check
  }

  position = @positions.get(id) else fail :unknown_board
  if @boards[position].has_result() { fail :already_checked }

  affected = @clearance.awaiting_check(@boards, @stock, @usage, @last_checks, position) + [position]
  @bench.swap_remove(position)
  @boards[position].status = :good
  before: ProofOnly<List<Board>> = proof_only(old @boards)
  @last_checks.note_good(before, @boards, position)
  @stock.note_result(before, @boards, position)
  @clearance.update(before, proof_only(old @stock), @boards, @stock, @usage, @last_checks, affected)
  proof past_passes_stay(old @boards, @boards, @boards.size)
  @runs[@boards[position].setup.machine].count_streak(@boards, @plan.required_streak)
}

// Reports that a board is defective, which returns its machine to full inspection, along with any
// other that has one of its reels loaded. A defect overrules an earlier good result, since a later
// test can find what the bench missed. It also overrules a loss, in case the board turns up.
//
// Returns the boards to hold, in production order: this one, and every other from its machine or
// one of its reels since that source's last good check, unless it was itself found good. It
// opens a hold on them, which is known by this board's id and stays open until it's released.
export fn Sampler.report_defect(edit self, id: BoardId) -> List<BoardId> fails Refusal {
  claim terminates
  claim @plan == old @plan
  claim succeeds == (old @boards).any(board => board.id == id and board.status is not :defective)
  claim if fails {
    if (old @boards).any(board => board.id == id) {
      fails :already_checked
    } else {
      fails :unknown_board
    }
  }

  claim if fails { identical(self, old self) }
  claim if succeeds { has_new_status(old @boards, @boards, id, :defective) }

  // Each machine that shares a source with it begins a new run, and the others carry on.
  claim if succeeds {
    every machine, run in @runs {
      if run.setup.shares_source(@boards[@positions[id]].setup.value) {
        run.start == @boards.size and not @is_relaxed(machine)
      } else {
        identical((old @runs).get(machine), run)
      }
    }
  }

  // Every machine keeps its reels.
  claim every machine, run in @runs {
    (old @runs).get(machine) is some(last) and identical(run.setup, last.setup)
  }

  // It holds the suspect boards, and nothing else.
  claim if succeeds {
    every at, board in @boards {
      result.has(board.id) == is_suspect(@boards, @positions[id], at)
    }
  }

  // The list is in production order, and names no board twice.
  claim if succeeds { @is_in_order(result) }

  // It opens a hold on the listed boards that have no result, and leaves the other holds alone.
  claim if succeeds {
    @stock.holds.has(@positions[id]) and every at: Size {
      @stock.lists(@positions[id], at) == (is_unchecked(@boards, at) and result.has(@boards[at].id))
    }
  }

  claim if succeeds {
    not (old @stock).holds.has(@positions[id])
      and @stock.has_same_holds_but(old @stock, @positions[id])
  }

  claim identical(@stock.shipped, old @stock.shipped)

  // The defective board never gets away, nor does an unchecked one that its machine made afterward.
  claim if succeeds { result.has(id) }
  claim if succeeds {
    every board in @boards[@positions[id]..] {
      if board.setup.machine == @boards[@positions[id]].setup.machine and board.status is :passed {
        result.has(board.id)
      }
    }
  }

  position = @positions.get(id) else fail :unknown_board
  status = @boards[position].status
  if status is :defective { fail :already_checked }

  @bench.swap_remove(position)
  @boards[position].status = :defective
  before: ProofOnly<List<Board>> = proof_only(old @boards)
  if status is :good {
    @last_checks.note_overruled(before, @boards, @usage, position)
  } else {
    proof last_checks_stay(@last_checks, before, @boards)
  }

  @stock.note_result(before, @boards, position)
  proof past_passes_stay(old @boards, @boards, @boards.size)

  // A machine that loads one of these reels later will be tightened by that reel change.
  for _, edit run in @runs {
    if run.setup.shares_source(@boards[position].setup.value) {
      run = Run.new(run.setup, start: @boards.size, last_board: run.last_board)
    }
  }

  suspects = trace_suspects(@boards, @usage, position)
  @stock.open_hold(@boards, position, suspects)
  @clearance.note_defect(
    before,
    proof_only(old @stock),
    @boards,
    @stock,
    @usage,
    @last_checks,
    position,
    suspects,
  )
  @ids_at(suspects)
}

// Reports that a board which hasn't shipped is lost, and won't be judged. That's its result, and is
// neither good nor a defect. It frees the board's place on the bench, if it had one, and the next
// board recorded from its machine is inspected instead.
export fn Sampler.report_lost(edit self, id: BoardId) fails LossRefusal {
  claim terminates
  claim @plan == old @plan

  // Wherever a board goes missing, it can be written off unless it has a result or has shipped.
  claim succeeds
    == (@positions.get(id) is some(at)
      and is_unchecked(old @boards, at)
      and not @stock.shipped.has(at))
  claim if fails {
    if not @boards.any(board => board.id == id) {
      fails :unknown_board
    } else if not is_unchecked(@boards, @positions[id]) {
      fails :already_checked
    } else {
      fails :not_on_bench
    }
  }

  claim if fails { identical(self, old self) }
  claim if succeeds { has_new_status(old @boards, @boards, id, :lost) }

  // Its machine now owes a check, no other's changes, and no new run begins.
  claim if succeeds {
    every machine, run in @runs {
      (old @runs).get(machine) is some(last)
        and run.start == last.start
        and identical(run.setup, last.setup)
        and run.owes_check == (last.owes_check or machine == @boards[@positions[id]].setup.machine)
    }
  }

  // It opens no hold, and a relaxed machine stays relaxed.
  claim identical(@stock.holds, old @stock.holds) and identical(@stock.shipped, old @stock.shipped)
  claim every machine: MachineId {
    if (old self).is_relaxed(machine) { @is_relaxed(machine) }
  }

  // It frees a place on the bench just if it had one, and no board goes on waiting for its check.
  claim if succeeds {
    @is_paused() == ((old self).is_paused() and (old @boards)[@positions[id]].status is :passed)
  }

  claim if succeeds { not is_in_doubt(@boards, @stock, @positions[id]) }

  position = @positions.get(id) else fail :unknown_board
  if @boards[position].has_result() { fail :already_checked }
  if @stock.has_shipped(position) { fail :not_on_bench }

  @bench.swap_remove(position)
  @boards[position].status = :lost
  before: ProofOnly<List<Board>> = proof_only(old @boards)
  proof last_checks_stay(@last_checks, before, @boards)
  @stock.note_result(before, @boards, position)
  affected = [position]
  @clearance.update(before, proof_only(old @stock), @boards, @stock, @usage, @last_checks, affected)
  proof past_passes_stay(old @boards, @boards, @boards.size)

  edit run = @runs[@boards[position].setup.machine]
  run.owes_check = true
  run.count_streak(@boards, @plan.required_streak)
}
