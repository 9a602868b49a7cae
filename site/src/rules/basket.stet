// The basket hangs from the handlebar, and its straw takes the edge off a bump.
import ./bicycle { End, gravity }
import ./eggs { Jolt }
import ./ticks { tick_seconds }

const stiffness = 2500.0
const damping = 70.0

pub data Basket { height: F64 = 0.0, climb: F64 = 0.0, jolt: Jolt = 0 }

// The jolt is the basket's own acceleration, up or down, and not the wheel's.
pub fn Basket.follow(edit self, front: End) {
  acceleration = stiffness * (front.height - @height) + damping * (front.climb - @climb)
  @climb += acceleration * tick_seconds
  @height += @climb * tick_seconds
  @jolt = (acceleration.abs() / gravity * 10.0).round().to_int_clamped(0, 999)
}
