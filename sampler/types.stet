// What the line program passes in and gets back. These comments go into the C header.

part of sampler

pub type BoardId = history.BoardId
pub type MachineId = setup.MachineId
pub type ReelId = setup.ReelId

// How closely to inspect. Each number has to be at least 1.
pub data Plan {
  // How many good boards a machine has to make in a row before its sampling relaxes.
  required_streak: Int,
  // A relaxed machine has one board in this many inspected.
  sample_interval: Int,
  // How many boards can be waiting for their results at once.
  bench_capacity: Int,
}

// The number in a plan that's less than 1.
pub type BadPlan = required_streak | sample_interval | bench_capacity

// What to do with a board.
pub type Instruction =
  // Let it go on without a check.
  | pass
  // Send it to the inspection bench.
  | inspect
  // Stop the line, since the bench is full. The board wasn't recorded, so report it again after a
  // result has made room.
  | pause
  // The reels have changed, so take this earlier board, the last off the old ones, to the bench.
  // The new board wasn't recorded, so report it again.
  | fetch(BoardId)

// What to do when a machine has stopped.
pub type StopInstruction =
  // It needs no last-off check.
  | nothing_to_fetch
  // Its last board needs a check, but the bench is full. Report the stop again after a result has
  // made room.
  | pause
  // Take this board, the last that it made, to the bench.
  | fetch(BoardId)

// Where a board stands. It has the first of these that fits it now, unless it's lost.
pub type Standing =
  // It was reported defective.
  | defective
  // It has shipped, and is under a hold.
  | recall
  // It has shipped.
  | shipped
  // It's under a hold.
  | held
  // It was inspected or fetched, and has no result.
  | on_bench
  // It was found good, or each of its sources clears it. A source does that when a later board from
  // it was found good, and none from it before that one is in doubt.
  | ready
  // It passed, and isn't cleared yet.
  | waiting
  // It was reported lost, and hasn't been reported defective since. This comes last so that the
  // others keep their numbers in C.
  | lost

// Why a report was refused. The sampler is left as it was.
pub type Refusal =
  // A board with this id was already recorded.
  | duplicate_board
  // No board with this id was recorded.
  | unknown_board
  // The board already has a result.
  | already_checked

// Why a loss was refused. The sampler is left as it was.
pub type LossRefusal =
  // No board with this id was recorded.
  | unknown_board
  // The board already has a result.
  | already_checked
  // The board has shipped. The name is from when only a board on the bench could be lost, and is
  // kept so that existing callers still compile.
  | not_on_bench

// Why a release was refused. The sampler is left as it was.
pub type ReleaseRefusal =
  // No board with this id was recorded.
  | unknown_board
  // The board wasn't reported defective, or its hold was already released.
  | no_open_hold

// Why a shipment was refused. The sampler is left as it was.
pub type ShipmentRefusal =
  // No board with this id was recorded.
  | unknown_board
  // The board has shipped, whatever its standing is now.
  | already_shipped
  // Its standing isn't `ready`.
  | not_ready
