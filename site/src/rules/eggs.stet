// The eggs in the front basket, and what breaks them.
import ./ticks { ticks_per_second }

// How hard the basket is being thrown about, in tenths of gravity.
pub type Jolt = Int where 0 <= it <= 999

// This is the limit that's marked on the basket's gauge and on the trace.
pub const jolt_limit = 30
pub const eggs_packed = 6

// One bump lasts for many ticks, so after a break the other eggs are spared for this many.
const ticks_to_settle = 180

pub type Eggs { pub readonly whole: Int, pub readonly settling_ticks: Int }
  claim 0 <= @whole <= eggs_packed and 0 <= @settling_ticks <= ticks_to_settle
  // Eggs break one at a time, and none is ever mended.
  claim every method { old @whole - 1 <= @whole <= old @whole }

pub fn Eggs.new() -> Eggs { Eggs { whole: eggs_packed, settling_ticks: 0 } }

// Passes one tick, in which the basket had this jolt.
pub fn Eggs.feel(edit self, jolt: Jolt) {
  claim (@whole < old @whole) == (jolt > jolt_limit and old @whole > 0 and old @settling_ticks == 0)

  // The others are spared for three quarters of a second, and only after a break.
  claim @settling_ticks
    == if @whole < old @whole { ticks_per_second * 3 / 4 } else { max(old @settling_ticks - 1, 0) }

  if @settling_ticks > 0 {
    @settling_ticks -= 1
  } else if jolt > jolt_limit and @whole > 0 {
    @whole -= 1
    @settling_ticks = ticks_to_settle
  }
}

pub fn describe_jolt(jolt: Jolt) -> Text { "{jolt / 10}.{jolt % 10} G" }
