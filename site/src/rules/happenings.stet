// The moments of a ride that the player should see or hear.
import ./bicycle { Controls, wheelbase }
import ./cream { Stage }
import ./jar { room }
import ./ride { Ride }
import ./surface { Surface }

// A strength is from 0 to about 1.
pub type Happening =
  | bump(Surface)
  | slosh(strength: F64)
  | thump(strength: F64)
  | new_stage(Stage)
  | broken_egg
  | bell

// A lump that meets the glass more slowly than this is only rolling against it.
const softest_thump = 0.2

// Passes one tick of the ride, and says what happened in it. The bell rings at `bell` seconds.
pub fn watch_tick(edit ride: Ride, controls: Controls, bell: Int) -> List<Happening> {
  claim if (old ride).after_tick(controls) returns plain { identical(ride, plain) }
  claim ride.ticks == old ride.ticks + 1 or ride.ticks == old ride.ticks == 0
  claim ride.rig.eggs.whole <= old ride.rig.eggs.whole

  (stage, eggs, seconds) = (ride.jar.cream.stage, ride.rig.eggs.whole, ride.seconds())
  (distance, was_rising) = (ride.rig.bicycle.distance, ride.jar.velocity.y > 0.0)
  ride.tick(controls)

  var happened = List<Happening>()
  if bump_since(distance, ride) is some(surface) { happened.push(:bump(surface)) }
  has_crested = was_rising and ride.jar.velocity.y <= 0.0 and ride.jar.load.y > room / 5.0
  if has_crested and stage != :butter { happened.push(:slosh(ride.jar.load.y / room)) }
  if ride.knock.length() > softest_thump { happened.push(:thump(ride.knock.length())) }
  if ride.jar.cream.stage != stage { happened.push(:new_stage(ride.jar.cream.stage)) }
  if ride.rig.eggs.whole != eggs { happened.push(:broken_egg) }
  if seconds < bell <= ride.seconds() { happened.push(:bell) }
  happened
}

// The kind of bump whose middle the front wheel has passed since the bicycle was at `distance`.
fn bump_since(distance: F64, ride: Ride) -> Surface? {
  (from, to) = (distance + wheelbase, ride.rig.bicycle.distance + wheelbase)
  surface = ride.road.surface(ride.rig.bicycle.nearest_track(), to)
  has_passed = (from / surface.spacing).round() != (to / surface.spacing).round()
  if surface != :smooth and has_passed { surface } else { none }
}
