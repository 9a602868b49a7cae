// How the bicycle moves over the road, in meters and seconds.
import ./road { Road, Track, track_count, track_margin }
import ./surface { Surface }
import ./ticks { tick_seconds }
import ./vector { Vector }

pub const gravity = 9.8
pub const wheelbase = 1.15

pub table Lean | amount: F64 {
  back         | -1.0
  upright      | 0.0
  forward      | 1.0
}

// What the rider is doing. `track` is the one that she's steering for.
pub data Controls { is_pedaling: Bool = false, lean: Lean = :upright, track: Track = 1 }

// One end of the frame, which rides on its wheel as on a spring. Its height is zero at rest on
// smooth ground.
pub data End { height: F64 = 0.0, climb: F64 = 0.0, acceleration: F64 = 0.0, ground: F64 = 0.0 }

// The prover can't follow `exp`, so this range is checked as the bicycle rolls. Leaning only takes
// a stiffness from about 75 to 1,800.
type Stiffness = F64 where 0.0 <= it <= 1e6

fn End.roll_onto(edit self, ground: F64, stiffness: Stiffness) {
  claim if old self == End {} and ground == 0.0 { self == End {} }

  damping = 0.5 * stiffness.sqrt()
  ground_climb = (ground - @ground) / tick_seconds
  push = stiffness * (ground - @height) + damping * (ground_climb - @climb)

  // The road can't pull a wheel down, so it flies off the top of a bump.
  @acceleration = max(push, -gravity)
  @climb += @acceleration * tick_seconds
  @height += @climb * tick_seconds
  @ground = ground
}

pub data Bicycle {
  // This is where the rear wheel is.
  distance: F64 = 0.0,
  speed: F64 = 0.0,
  // This is a track's number, or lies between two, and `swerve` is how fast it's changing.
  across: F64 = 1.0,
  swerve: F64 = 0.0,
  lean: F64 = 0.0,
  crank_angle: F64 = 0.0,
  rear: End = End {},
  front: End = End {},
}

// Below this speed she crosses at most so many tracks in a meter of road. That's about as sharp as
// steering for the next track is at this speed, so she feels no change as she passes it.
const crawling_speed = 1.0
const tracks_per_meter = 3.5

// She crosses no more than a track in a quarter of a meter. Rounding can only be bounded for
// bounded numbers, so this stops at a meter of road in a tick, and at a swerve of a million.
pub spec fn is_gentle_steering(before: Bicycle, after: Bicycle) -> Bool {
  rolled = after.distance - before.distance
  if 0.0 <= rolled <= 1.0 and before.swerve.abs() <= 1e6 {
    0.25 * (after.across - before.across).abs() <= rolled + 1e-12
  } else {
    true
  }
}

pub fn Bicycle.roll(edit self, road: Road, controls: Controls) {
  claim if old @is_level() and @is_on_smooth_ground(road) { @is_level() }
  claim if old @speed < 1.0 and far_verge <= old @across <= near_verge {
    is_gentle_steering(old self, self)
  }

  @lean += (controls.lean.amount - @lean) * 9.0 * tick_seconds
  if @speed >= crawling_speed {
    @steer_for(controls.track)
    @drive(road, controls.is_pedaling)
  } else {
    // She rolls first, since she can steer only as far as the road that she covers allows.
    start = @distance
    @drive(road, controls.is_pedaling)
    if @distance == start {
      @swerve = 0.0
    } else {
      @steer_within(@distance - start, controls.track)
    }
  }

  // The end that carries the rider slams into the bumps, and the other floats over them.
  @rear.roll_onto(road.height_under_wheel(@across, @distance), 1100.0 * (-0.5 * @lean).exp())
  @front.roll_onto(
    road.height_under_wheel(@across, @distance + wheelbase),
    280.0 * (1.3 * @lean).exp(),
  )
}

// The lump can knock her as far as a verge, just inside the edge of an outer track.
const far_verge = -0.49
const near_verge = F64(track_count - 1) + 0.49

fn Bicycle.steer_for(edit self, track: Track, fastest: F64 = F64.infinity()) {
  @swerve += (60.0 * (F64(track) - @across) - 13.0 * @swerve) * tick_seconds
  @swerve = @swerve.clamp(-fastest, fastest)
  @across += @swerve * tick_seconds
  if far_verge <= @across <= near_verge { return }

  @across = if @across < far_verge { far_verge } else { near_verge }
  @swerve = 0.0
}

fn Bicycle.steer_within(edit self, meters: F64, track: Track) {
  claim if far_verge <= old @across <= near_verge and old @swerve.abs() <= 1e6 {
    if 0.0 <= meters <= 1.0 { 0.25 * (@across - old @across).abs() <= meters + 1e-12 }
  }

  @steer_for(track, fastest: tracks_per_meter * meters / tick_seconds)
}

// She can stand on the pedals when she leans forward, and barely reach them when she leans back.
fn Bicycle.drive(edit self, road: Road, is_pedaling: Bool) {
  effort = if is_pedaling { 3.1 + 1.1 * @lean } else { -0.8 }
  drag = (0.6 + @surface_on(road).drag) * @speed
  @speed = max(@speed + (effort - drag - gravity * road.slope(@distance)) * tick_seconds, 0.0)
  @speed = min(@speed, stopping_speed(road.length() - @distance))
  @distance += @speed * tick_seconds
  if is_pedaling { @crank_angle += (2.0 + 1.3 * @speed) * tick_seconds }
}

// She brakes by herself at the end of the road, and rolls up to the stall at a walk.
fn stopping_speed(meters_left: F64) -> F64 { 0.5 + (8.0 * max(meters_left, 0.0)).sqrt() }

pub fn Bicycle.nearest_track(self) -> Track { @across.round().to_int_clamped(0, track_count - 1) }

// Between two tracks, she's off both.
pub fn Bicycle.is_standing_off(self, track: Track) -> Bool {
  @speed == 0.0 and (@across - F64(track)).abs() > track_margin
}

pub fn Bicycle.surface_on(self, road: Road) -> Surface { road.surface(@nearest_track(), @distance) }

pub fn Bicycle.is_on_smooth_ground(self, road: Road) -> Bool {
  road.is_smooth_under(@across, @distance) and road.is_smooth_under(@across, @distance + wheelbase)
}

// Neither end has any bounce in it.
pub spec fn Bicycle.is_level(self) -> Bool { @rear == End {} and @front == End {} }

pub fn Bicycle.is_gliding(self) -> Bool { @rear.acceleration == 0.0 and @front.acceleration == 0.0 }

// Neither end is being shaken by more than about a millionth of gravity.
pub fn Bicycle.is_nearly_gliding(self) -> Bool {
  @rear.acceleration.abs() <= 1e-5 and @front.acceleration.abs() <= 1e-5
}

// The rack rises with the rear wheel, and swings to and fro as the frame pitches. The bicycle's
// speed is no part of this.
pub fn Bicycle.rack_acceleration(self) -> Vector {
  Vector(0.6 * (@rear.acceleration - @front.acceleration), @rear.acceleration)
}

// A lump that strikes the glass at this velocity makes the bicycle lurch, buck and swerve.
pub fn Bicycle.take_knock(edit self, knock: Vector) {
  claim if old @is_level() and knock == Vector {} { @is_level() }

  @speed = max(@speed + 0.25 * knock.x, 0.0)
  @rear.climb += 0.3 * knock.y
  @front.climb -= 0.17 * knock.x
  @swerve += 4.0 * knock.x
}
