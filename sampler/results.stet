// The calls that give a board its result: good, defective or lost.
//
// Each records it in the ledger, and then brings the clearance and the runs up to date:
// - A good result can take earlier boards out of doubt, and can extend its machine's streak.
// - A defect opens a hold, which puts boards in doubt, and ends every run that shares a source.
// - A loss takes only its own board out of doubt, and its machine then owes a check.

part of sampler

// Reports that a board was inspected and found good. Results may come in any order.
export fn Sampler.report_good(edit self, id: BoardId) fails Refusal {
  spec before = old @ledger.boards

  claim terminates
  claim @plan == old @plan
  claim succeeds == (@positions.get(id) is some(at) and is_unchecked(before, at))
  claim if fails {
    if before.any(board => board.id == id) { fails :already_checked } else { fails :unknown_board }
  }

  claim if fails { identical(self, old self) }
  claim if succeeds { has_new_status(before, @ledger.boards, id, :good) }

  claim identical(@ledger.stock.holds, old @ledger.stock.holds)
    and identical(@ledger.stock.shipped, old @ledger.stock.shipped)
  claim every machine, run in @runs {
    (old @runs).get(machine) is some(last)
      and run.start == last.start
      and identical(run.setup, last.setup)
      and run.owes_check == last.owes_check
  }

  position = @positions.get(id) else fail :unknown_board
  if @ledger.boards[position].has_result() { fail :already_checked }

  // This has to come first. It looks for the boards that lack a good check, and once the result is
  // recorded, they have one.
  affected = @clearance.awaiting_check(@ledger, position) + [position]

  @ledger.record_result(position, :good)
  @clearance.reassess(proof_only(old @ledger), @ledger, affected)

  proof past_passes_stay(before, @ledger.boards, before.size)
  proof counts_stay(@runs, before, @ledger.boards, position, @plan.required_streak)
  @runs[@ledger.boards[position].setup.machine].count_streak(@ledger.boards, @plan.required_streak)
}

// Reports that a board is defective, which returns its machine to full inspection, along with any
// other that has one of its reels loaded. A defect overrules an earlier good result, since a later
// test can find what the bench missed. It also overrules a loss, in case the board turns up.
//
// Returns the boards to hold, in production order: this one, and every other from its machine or
// one of its reels since that source's last good check, unless it was itself found good. It
// opens a hold on them, which is known by this board's id and stays open until it's released.
export fn Sampler.report_defect(edit self, id: BoardId) -> List<BoardId> fails Refusal {
  spec before = old @ledger.boards

  claim terminates
  claim @plan == old @plan
  claim succeeds == before.any(board => board.id == id and board.status is not :defective)
  claim if fails {
    if before.any(board => board.id == id) { fails :already_checked } else { fails :unknown_board }
  }

  claim if fails { identical(self, old self) }
  claim if succeeds { has_new_status(before, @ledger.boards, id, :defective) }

  // Each machine that shares a source with it begins a new run, and the others carry on.
  claim if succeeds {
    every machine, run in @runs {
      if run.setup.shares_source(@ledger.boards[@positions[id]].setup.value) {
        run.start == @ledger.boards.size and not @is_relaxed(machine)
      } else {
        identical((old @runs).get(machine), run)
      }
    }
  }

  // Every machine keeps its reels.
  claim every machine, run in @runs {
    (old @runs).get(machine) is some(last) and identical(run.setup, last.setup)
  }

  // It holds the suspect boards, and nothing else.
  claim if succeeds {
    every at, board in @ledger.boards {
      result.has(board.id) == is_suspect(@ledger.boards, @positions[id], at)
    }
  }

  // The list is in production order, and names no board twice.
  claim if succeeds { @is_in_order(result) }

  // It opens a hold on the listed boards that have no result, and leaves the other holds alone.
  claim if succeeds {
    @ledger.stock.holds.has(@positions[id]) and every at: Size {
      @ledger.stock.lists(@positions[id], at)
        == (is_unchecked(@ledger.boards, at) and result.has(@ledger.boards[at].id))
    }
  }

  claim if succeeds {
    not (old @ledger.stock).holds.has(@positions[id])
      and @ledger.stock.has_same_holds_but(old @ledger.stock, @positions[id])
  }

  claim identical(@ledger.stock.shipped, old @ledger.stock.shipped)

  // The defective board never gets away, nor does an unchecked one that its machine made afterward.
  claim if succeeds { result.has(id) }
  claim if succeeds {
    every board in @ledger.boards[@positions[id]..] {
      if board.setup.machine == @ledger.boards[@positions[id]].setup.machine
          and board.status is :passed {
        result.has(board.id)
      }
    }
  }

  position = @positions.get(id) else fail :unknown_board
  if @ledger.boards[position].status is :defective { fail :already_checked }

  @ledger.record_result(position, :defective)
  suspects = @ledger.open_hold(position)
  proof defect_names_its_machine(@ledger.boards, position)
  @clearance.note_defect(proof_only(old @ledger), @ledger, position, suspects)

  proof past_passes_stay(before, @ledger.boards, before.size)
  proof counts_stay(@runs, before, @ledger.boards, position, @plan.required_streak)
  tighten_runs(edit @runs, @ledger.boards[position].setup.value, start: @ledger.boards.size)
  @ids_at(suspects)
}

// Reports that a board which hasn't shipped is lost, and won't be judged. That's its result, and is
// neither good nor a defect. It frees the board's place on the bench, if it had one, and the next
// board recorded from its machine is inspected instead.
export fn Sampler.report_lost(edit self, id: BoardId) fails LossRefusal {
  spec before = old @ledger.boards

  claim terminates
  claim @plan == old @plan

  // Wherever a board goes missing, it can be written off unless it has a result or has shipped.
  claim succeeds
    == (@positions.get(id) is some(at)
      and is_unchecked(before, at)
      and not @ledger.stock.shipped.has(at))
  claim if fails {
    if not @ledger.boards.any(board => board.id == id) {
      fails :unknown_board
    } else if not is_unchecked(@ledger.boards, @positions[id]) {
      fails :already_checked
    } else {
      fails :not_on_bench
    }
  }

  claim if fails { identical(self, old self) }
  claim if succeeds { has_new_status(before, @ledger.boards, id, :lost) }

  // Its machine now owes a check, no other's changes, and no new run begins.
  claim if succeeds {
    every machine, run in @runs {
      (old @runs).get(machine) is some(last)
        and run.start == last.start
        and identical(run.setup, last.setup)
        and run.owes_check
          == (last.owes_check or machine == @ledger.boards[@positions[id]].setup.machine)
    }
  }

  // It opens no hold, and a relaxed machine stays relaxed.
  claim identical(@ledger.stock.holds, old @ledger.stock.holds)
    and identical(@ledger.stock.shipped, old @ledger.stock.shipped)
  claim every machine: MachineId {
    if (old self).is_relaxed(machine) { @is_relaxed(machine) }
  }

  // It frees a place on the bench just if it had one, and no board goes on waiting for its check.
  claim if succeeds {
    @is_paused() == ((old self).is_paused() and before[@positions[id]].status is :passed)
  }

  claim if succeeds { not is_in_doubt(@ledger, @positions[id]) }

  position = @positions.get(id) else fail :unknown_board
  if @ledger.boards[position].has_result() { fail :already_checked }
  if @ledger.stock.has_shipped(position) { fail :not_on_bench }

  @ledger.record_result(position, :lost)
  @clearance.reassess(proof_only(old @ledger), @ledger, [position])

  proof past_passes_stay(before, @ledger.boards, before.size)
  proof counts_stay(@runs, before, @ledger.boards, position, @plan.required_streak)
  edit run = @runs[@ledger.boards[position].setup.machine]
  run.owes_check = true
  run.count_streak(@ledger.boards, @plan.required_streak)
}
