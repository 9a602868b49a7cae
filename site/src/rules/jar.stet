// The jar, and the load that moves inside it. It knows how it's being shaken, and nothing about the
// road or the bicycle's speed.
import ./cream { Cream, Stage }
import ./ticks { tick_seconds }
import ./vector { Vector }

// How far the load can move from its place of rest before it meets the glass, in meters.
pub const room = 0.04

// The load is a weight on a spring. Cream stiffens until it barely moves, and a lump is loose
// again.
data Texture { stiffness: F64, damping: F64, bounce: F64 }

table texture_of(stage: Stage) -> Texture {
  :runny   => Texture { stiffness: 190.0, damping: 3.5, bounce: 0.2 }
  :thick   => Texture { stiffness: 420.0, damping: 24.0, bounce: 0.0 }
  :whipped => Texture { stiffness: 3600.0, damping: 130.0, bounce: 0.0 }
  :butter  => Texture { stiffness: 45.0, damping: 1.2, bounce: 0.75 }
}

// `load` is measured from its place of rest in the jar, and not from the road.
pub type Jar { pub readonly cream: Cream, pub readonly load: Vector, pub readonly velocity: Vector }

pub fn Jar.new() -> Jar { Jar { cream: Cream(), load: Vector {}, velocity: Vector {} } }

pub fn Jar.is_still(self) -> Bool { @load == Vector {} and @velocity == Vector {} }

// Passes one tick, in which the jar had this acceleration. Returns the velocity with which a lump
// of butter struck the glass, which is zero if none did.
pub fn Jar.shake(edit self, acceleration: Vector) -> Vector {
  claim @cream.churning
    == min(old @cream.churning + micrometers_between(old @load, @load), (old @cream.stage).ends_at)
  claim if @load == old @load { identical(@cream, old @cream) }
  claim if old @is_still() and acceleration == Vector {} { @is_still() and result == Vector {} }
  claim if old @cream.stage != :butter { result == Vector {} }

  texture = texture_of(@cream.stage)
  is_lump = @cream.stage == :butter
  before = @load
  knock = Vector {
    x: slide(edit @load.x, edit @velocity.x, acceleration.x, texture),
    y: slide(edit @load.y, edit @velocity.y, acceleration.y, texture),
  }

  @cream.churn(micrometers_between(before, @load))
  if is_lump { knock } else { Vector {} }
}

// Moves the load along one axis, and returns the speed at which it met the glass.
fn slide(edit position: F64, edit speed: F64, acceleration: F64, texture: Texture) -> F64 {
  speed -= (acceleration + texture.stiffness * position + texture.damping * speed) * tick_seconds
  position += speed * tick_seconds
  if position.abs() <= room { return 0.0 }

  impact = speed
  position = position.clamp(-room, room)
  speed *= -texture.bounce
  impact
}

pub fn micrometers_between(from: Vector, to: Vector) -> Size {
  ((to - from).length() * 1e6).to_int_clamped(0, 1_000_000)
}
