// What's remembered about each board. A history is a list of boards in production order.

pub type BoardId = u64
pub type MachineId = u64
pub type ReelId = u64

// `passed` went by without a check, and `on_bench` is waiting for its result.
pub type Status = passed | on_bench | good | defective

pub data Board { id: BoardId, machine: MachineId, status: Status }
