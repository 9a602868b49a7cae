// The basket hangs from the handlebar, and its straw takes the edge off a bump.
import ./bicycle { End, gravity }
import ./eggs { Jolt, jolt_limit }
import ./ticks { tick_seconds }

const stiffness = 2500.0
const damping = 70.0

// A jolt is over in a moment, so the gauge's needle rests on it for a while before it sinks.
const needle_rest_ticks = 120
const ticks_per_needle_step = 6

pub data Basket {
  height: F64 = 0.0,
  climb: F64 = 0.0,
  jolt: Jolt = 0,
  needle: Jolt = 0,
  resting_ticks: Int = 0,
  // A jolt over the limit keeps the needle past the mark for this long, even if it was sinking.
  warning_ticks: Int = 0,
}

pub spec fn Basket.is_still(self) -> Bool { @height == 0.0 and @climb == 0.0 }

// The jolt is the basket's own acceleration over a tick, up or down, to the nearest tenth of
// gravity. Rounding can only be bounded for a bounded speed, so this stops at 100 m/s.
pub spec fn is_true_jolt(before: Basket, after: Basket) -> Bool {
  gravities = (after.climb - before.climb).abs() / tick_seconds / 9.8
  if before.climb.abs() <= 100.0 and after.climb.abs() <= 100.0 {
    F64(after.jolt).is_near(min(gravities * 10.0, 999.0), 0.500_001)
  } else {
    true
  }
}

// Passes one tick, after the front of the bicycle has moved.
pub fn Basket.follow(edit self, front: End) {
  claim is_true_jolt(old self, self)
  claim if old @is_still() and front == End {} { @is_still() and @jolt == 0 }

  // The needle hides no jolt, and rises only to one that happened.
  claim @jolt <= @needle <= max(old @needle, @jolt)

  acceleration = stiffness * (front.height - @height) + damping * (front.climb - @climb)
  @climb += acceleration * tick_seconds
  @height += @climb * tick_seconds
  @jolt = (acceleration.abs() / gravity * 10.0).round().to_int_clamped(0, 999)
  @move_needle()
}

fn Basket.move_needle(edit self) {
  @warning_ticks = if @jolt > jolt_limit { needle_rest_ticks } else { max(@warning_ticks - 1, 0) }
  if @jolt >= @needle {
    @needle = @jolt
    @resting_ticks = needle_rest_ticks
  } else if @resting_ticks > 0 {
    @resting_ticks -= 1
  } else if @warning_ticks == 0 or @needle - 1 > jolt_limit {
    @needle -= 1
    @resting_ticks = ticks_per_needle_step
  }
}
