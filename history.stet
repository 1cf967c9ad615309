// What's remembered about each board. A history is a list of boards in production order.

import ./setup { Setup }

pub type BoardId = u64

// `passed` went by without a check, and `on_bench` is waiting for its result.
pub type Status = passed | on_bench | good | defective

// A setup can have hundreds of reels, so the boards that are made with it share one copy.
pub data Board { id: BoardId, setup: Frozen<Setup>, status: Status }
