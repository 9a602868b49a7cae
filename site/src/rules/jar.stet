// The jar, and the load that moves inside it. It knows how it's being shaken, and nothing about the
// road or the bicycle's speed.
import ./cream { Cream, Stage }
import ./ticks { tick_seconds }
import ./vector { Vector }

// How far the load can move from its place of rest before it meets the glass, in meters.
pub const room = 0.04

// The load is a weight on a spring. Cream stiffens until it barely moves, and a lump is loose
// again.
data Texture { stiffness: F64, damping: F64, bounce: F64 }

table texture_of(stage: Stage) -> Texture {
  :runny   => Texture { stiffness: 190.0, damping: 3.5, bounce: 0.2 }
  :thick   => Texture { stiffness: 420.0, damping: 24.0, bounce: 0.0 }
  :whipped => Texture { stiffness: 3600.0, damping: 130.0, bounce: 0.0 }
  :butter  => Texture { stiffness: 45.0, damping: 1.2, bounce: 0.75 }
}

// `load` is measured from its place of rest in the jar, and not from the road.
pub type Jar { pub readonly cream: Cream, pub readonly load: Vector, pub readonly velocity: Vector }

pub fn Jar.new() -> Jar { Jar { cream: Cream(), load: Vector {}, velocity: Vector {} } }

pub fn Jar.is_still(self) -> Bool { @load == Vector {} and @velocity == Vector {} }

// How much slosh is left along one axis. The last term makes it fall in every tick, even as the
// load turns around.
fn energy(position: F64, speed: F64, stage: Stage) -> F64 {
  texture_of(stage).stiffness * position * position + speed * speed + position * speed
}

// This is too little to move the load a micrometer in a tick.
const spent_energy = 2e-8

fn is_spent(position: F64, speed: F64, stage: Stage) -> Bool {
  position.abs() <= room and speed.abs() <= 1.0 and energy(position, speed, stage) <= spent_energy
}

proof fn spent_load_is_slow(position: F64, speed: F64, stage: Stage) {
  require position.abs() <= 1.0, speed.abs() <= 10.0, energy(position, speed, stage) <= spent_energy

  claim speed.abs() <= 1.6e-4 and position.abs() <= room

  // The energy is at least a sum of squares, so each of those is small.
  spec mixed = 5.0 * position + 0.1 * speed
  prove mixed * mixed + 20.0 * (position * position) + 0.99 * (speed * speed) <= 2.01e-8
}

// The slosh has died away, though the load needn't be exactly still.
pub fn Jar.is_settled(self) -> Bool {
  is_spent(@load.x, @velocity.x, @cream.stage) and is_spent(@load.y, @velocity.y, @cream.stage)
}

// A bounce fades without ever quite ending, and this is all that's left of one.
spec fn is_faint(acceleration: F64) -> Bool { acceleration.abs() <= 2e-5 }

// Passes one tick, in which the jar had this acceleration. Returns the velocity with which a lump
// of butter struck the glass, which is zero if none did.
pub fn Jar.shake(edit self, acceleration: Vector) -> Vector {
  claim @cream.churning
    == min(old @cream.churning + micrometers_between(old @load, @load), (old @cream.stage).ends_at)
  claim if @load == old @load { identical(@cream, old @cream) }
  claim if old @is_still() and acceleration == Vector {} { @is_still() and result == Vector {} }
  claim if old @is_settled() and is_faint(acceleration.x) and is_faint(acceleration.y) {
    identical(@cream, old @cream) and @is_settled() and result == Vector {}
  }

  claim if old @cream.stage != :butter { result == Vector {} }

  is_lump = @cream.stage == :butter
  before = @load
  knock = Vector {
    x: slide(edit @load.x, edit @velocity.x, acceleration.x, @cream.stage),
    y: slide(edit @load.y, edit @velocity.y, acceleration.y, @cream.stage),
  }

  @cream.churn(micrometers_between(before, @load))
  if is_lump { knock } else { Vector {} }
}

// Moves the load along one axis, and returns the speed at which it met the glass.
fn slide(edit position: F64, edit speed: F64, acceleration: F64, stage: Stage) -> F64 {
  claim if is_spent(old position, old speed, stage) and is_faint(acceleration) {
    is_spent(position, speed, stage) and (position - old position).abs() <= 7e-7 and result == 0.0
  }

  texture = texture_of(stage)
  speed -= (acceleration + texture.stiffness * position + texture.damping * speed) * tick_seconds
  position += speed * tick_seconds
  proof if is_spent(old position, old speed, stage) and is_faint(acceleration) {
    prove energy(position, speed, stage) <= spent_energy by { cases stage }
    prove speed.abs() <= 10.0 and position.abs() <= 1.0 by { cases stage }
    spent_load_is_slow(position, speed, stage)
  }

  if position.abs() <= room { return 0.0 }

  impact = speed
  position = position.clamp(-room, room)
  speed *= -texture.bounce
  impact
}

pub fn micrometers_between(from: Vector, to: Vector) -> Size {
  // It's the straight distance, rounded down.
  spec across = to.x - from.x
  spec up = to.y - from.y
  spec meters = (across * across + up * up).sqrt()
  claim if meters <= 1.0 { -1e-6 <= meters * 1e6 - F64(result) <= 1.000_001 }
  claim if across.abs() <= 7e-7 and up.abs() <= 7e-7 { result == 0 }

  ((to - from).length() * 1e6).to_int_clamped(0, 1_000_000)
}
