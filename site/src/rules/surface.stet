// What a road is made of, and the shape of its bumps. Lengths are in meters.
import math { pi }

// A road is laid in patches of this length. Every spacing divides it, so patches meet at ground
// level.
pub const patch_length = 3.0

pub table Surface | label: Str | spacing: F64 | tallest: F64 | drag: F64 {
  smooth          | "Smooth"   | 3.0          | 0.0          | 0.0
  cobbles         | "Cobbles"  | 0.5          | 0.03         | 0.04
  planks          | "Planks"   | 1.0          | 0.08         | 0.06
  roots           | "Roots"    | 1.5          | 0.12         | 0.1
}

// The height of the ground at `distance` along the road, if it has this surface there.
pub fn Surface.height(self, distance: F64) -> F64 {
  bumps = distance / @spacing
  across = bumps - bumps.floor()
  shape = match self {
    :smooth => return 0.0
    :cobbles => hump(across)
    // Each plank tilts up, and drops to the next.
    :planks => if across < 0.7 { hump(across / 1.4) } else { hump((1.0 - across) / 0.6) }
    // There's flat ground between roots.
    :roots => hump(((across - 0.15) / 0.7).clamp(0.0, 1.0))
  }

  shape * @peak_of_bump(bumps.floor().to_int_clamped())
}

// Bumps are numbered from the start of the road, and no two neighbors are quite alike.
pub fn Surface.peak_of_bump(self, bump: Int) -> F64 {
  @tallest * (0.85 + 0.15 * (F64(bump) * 2.4).sin())
}

// Rises from 0 to 1 and falls back, as `across` goes from 0 to 1.
fn hump(across: F64) -> F64 { (across * pi).sin().powi(2) }
