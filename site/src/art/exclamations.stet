// Words and splashes that fly off the bicycle, as they would in a comic.
import math { tau }
import ../rules/happenings { Happening }
import ../rules/ticks { ticks_per_second }
import ./pen { Pen, Placing, ink, jitter }

// `x` is where it starts along the bicycle, and `ticks` is how long it lasts.
table Shout | word: Str | color: Str | size: F64 | x: F64 | ticks: Int           | splashes: Int {
  slosh     | "slosh"   | "#ffffff"  | 19.0      | -50.0  | 150                  | 0
  thump     | "THUMP"   | "#ffd23f"  | 26.0      | -60.0  | 110                  | 0
  crack     | "Crack!"  | "#ffae1a"  | 32.0      | 135.0  | 170                  | 10
  butter    | "BUTTER!" | "#ffd23f"  | 64.0      | 80.0   | 2 * ticks_per_second | 26
}

data Exclamation { shout: Shout, born: Int }

pub type Exclamations { showing: List<Exclamation> }

pub fn Exclamations.new() -> Exclamations { Exclamations { showing: [] } }

fn shout_for(happening: Happening) -> Shout? {
  match happening {
    :slosh(strength) if strength > 0.5 => :slosh
    :thump(strength) if strength > 0.5 => :thump
    :broken_egg => :crack
    :new_stage(:butter) => :butter
    else => none
  }
}

// A word isn't shouted again while it's still in the air.
pub fn Exclamations.react(edit self, happening: Happening, now: Int) {
  shout = shout_for(happening) else return
  @showing.retain(shown => now < shown.born + shown.shout.ticks)
  if @showing.all(shown => shown.shout != shout) { @showing.push(Exclamation { shout, born: now }) }
}

// The origin is where the rear wheel touches the road.
pub fn Exclamations.draw(self, pen: Pen, now: Int) {
  for shown in @showing {
    shout = shown.shout
    age = F64(now - shown.born) / F64(shout.ticks)
    if age >= 1.0 { continue }

    spot = Placing {
      x: shout.x + 30.0 * (jitter(shown.born, 1) - 0.5),
      y: -110.0 - shout.size * 1.7 - 36.0 * age,
      scale: min(0.5 + 5.0 * age, 1.0),
      turn: 0.4 * (jitter(shown.born, 2) - 0.5),
      opacity: min(3.0 * (1.0 - age), 1.0),
    }

    pen.place(spot, () => {
      draw_splashes(pen, shout, age)
      pen.write(shout.word, 0.0, 0.0, shout.size, shout.color, halo: ink)
    })
  }
}

fn draw_splashes(pen: Pen, shout: Shout, age: F64) {
  for splash in 0..shout.splashes {
    angle = tau * F64(splash) / F64(shout.splashes)
    reach = shout.size * (2.0 + 3.0 * jitter(splash, 3)) * age.sqrt()
    (x, y) = (reach * angle.cos(), 0.6 * reach * angle.sin() + 90.0 * age * age)
    pen.disc(x, y, shout.size / 8.0, if splash % 2 == 0 { shout.color } else { "#fffaf0" })
  }
}
