// The basket hangs from the handlebar, and its straw takes the edge off a bump.
import ./bicycle { End, gravity }
import ./eggs { Jolt }
import ./ticks { tick_seconds }

const stiffness = 2500.0
const damping = 70.0

// A jolt is over in a moment, so the gauge's needle rests on it for a while before it sinks.
const needle_rest_ticks = 120
const ticks_per_needle_step = 6

pub data Basket {
  height: F64 = 0.0,
  climb: F64 = 0.0,
  jolt: Jolt = 0,
  needle: Jolt = 0,
  resting_ticks: Int = 0,
}

// The jolt is the basket's own acceleration, up or down, and not the wheel's.
pub fn Basket.follow(edit self, front: End) {
  acceleration = stiffness * (front.height - @height) + damping * (front.climb - @climb)
  @climb += acceleration * tick_seconds
  @height += @climb * tick_seconds
  @jolt = (acceleration.abs() / gravity * 10.0).round().to_int_clamped(0, 999)
  @move_needle()
}

fn Basket.move_needle(edit self) {
  if @jolt >= @needle {
    @needle = @jolt
    @resting_ticks = needle_rest_ticks
  } else if @resting_ticks > 0 {
    @resting_ticks -= 1
  } else {
    @needle -= 1
    @resting_ticks = ticks_per_needle_step
  }
}
