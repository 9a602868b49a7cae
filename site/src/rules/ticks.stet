// A ride moves in ticks of a fixed length, so it goes the same way at any frame rate.
pub const ticks_per_second = 240
pub const tick_seconds = 1.0 / F64(ticks_per_second)
