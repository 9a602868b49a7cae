// The jar and the basket. Each is drawn with the middle of its base at the origin, and appears on
// the bicycle, in a close-up and on the stall.
import math { tau }
import ../rules/cream { Stage }
import ../rules/jar { Jar, room }
import ./pen { Pen, Placing, curve, jitter }

pub table stage_color(stage: Stage) -> Literal {
  :runny   => "#ffffff"
  :thick   => "#fff6d8"
  :whipped => "#ffecb0"
  :butter  => "#ffd23f"
}

const glass = "M-16-62h32v4q8 3 8 11v40q0 7-7 7h-34q-7 0-7-7v-40q0-8 8-11z"

pub fn draw_jar(pen: Pen, jar: Jar) {
  pen.fill(glass, "#8fbccb")
  pen.inside(glass, () => {
    match jar.cream.stage {
      :runny | :thick => draw_slosh(pen, jar)
      :whipped => draw_peaks(pen, jar)
      :butter => draw_lump_in_buttermilk(pen, jar)
    }
  })

  pen.stroke(glass, "#4d7888", 1.5)
  pen.stroke("M-18-46v22M-18-18v3", "#ffffff99", 2.6)

  // A gingham cloth is tied over the lid.
  pen.fill("M-17-69h34l1 7 6 7-9-2-5 3-7-3-6 3-7-3-6 3-8-1 6-7z", "#c9453a")
  pen.stroke("M-11-68l-2 11M-4-68v12M4-68v10M11-68l2 11", "#ffffffaa", 2.4)
  pen.stroke("M-18-62h36", "#f0e2bf", 2.0)
}

// The surface tilts as the load moves along the jar, and heaps up as it rises.
fn fill_liquid(pen: Pen, jar: Jar, depth: F64, color: Str) {
  (tilt, heap) = (jar.load.x / room, jar.load.y / room)
  surface = curve(-24.0, 24.0, 16, x => {
    -depth * (1.0 + 0.55 * tilt * (x / 17.0).sin() + 0.3 * heap * (x * tau / 44.0).cos())
  })

  pen.fill("{surface} V0 H-24z", color)
}

fn draw_slosh(pen: Pen, jar: Jar) {
  color = stage_color(jar.cream.stage)
  thickness = F64(jar.cream.percent_through(:runny) + jar.cream.percent_through(:thick)) / 200.0
  fill_liquid(pen, jar, 27.0 + 11.0 * thickness, color)

  // Thick cream clings to the glass, and runny cream flies about in drops.
  if jar.cream.stage == :thick {
    pen.stroke("M-10-60v13M1-60v8M12-60v16M23-52v18M-23-52v16", color, 1.5 + 3.0 * thickness)
    return
  }

  for drop in 0..5 {
    x = F64(drop) * 8.0 - 16.0 + 150.0 * jar.load.x
    y = -38.0 - 12.0 * jitter(drop, 1) - 150.0 * jar.load.y
    pen.disc(x, y, min(jar.velocity.length(), 1.0) * (1.2 + 1.6 * jitter(drop, 2)), color)
  }
}

fn draw_peaks(pen: Pen, jar: Jar) {
  pen.box(-24.0, -20.0, 48.0, 20.0, stage_color(:whipped))
  pen.place(Placing { x: 150.0 * jar.load.x, y: -150.0 * jar.load.y }, () => {
    pen.fill("M-32 0v-42q10 4 17-7q3 7 9 4t7-8q4 9 9 7t7-4q4 9 15 8V0z", stage_color(:whipped))
    pen.stroke("M-12-35q8 5 15-2M2-23q8 4 14-3M-14-14q7 4 13-1", "#e9cb7c", 1.2)

    // Grains of butter appear as the cream gets ready to break.
    for grain in 0..jar.cream.percent_through(:whipped) / 4 {
      pen.disc(40.0 * jitter(grain, 3) - 20.0, -4.0 - 36.0 * jitter(grain, 4), 1.3, "#f5bd1f")
    }
  })
}

fn draw_lump_in_buttermilk(pen: Pen, jar: Jar) {
  fill_liquid(pen, jar, 19.0, "#f4f3ea")
  radius = 8.0 + F64(jar.cream.butter_grams()) / 36.0
  (x, y) = (jar.load.x / room, jar.load.y / room)
  headroom = if y > 0.0 { 36.0 } else { 21.0 }
  lump = Placing {
    x: x * (24.0 - radius),
    y: -21.0 - y * (headroom - radius),
    scale: radius / 10.0,
    turn: x,
  }

  pen.place(lump, () => {
    outline = "M-10 1q-1-7 5-10q5-2 10 0q6 3 5 9q0 8-7 10q-11 1-13-9z"
    pen.fill(outline, stage_color(:butter))
    pen.stroke("{outline} M2 6q4-1 5-5", "#d99e14", 0.9)
    pen.stroke("M-6-2q1-4 5-4", "#fff3bd", 1.8)
  })
}

pub fn draw_egg(pen: Pen, index: Int) {
  outline = "M0-16c4 0 6.5 6 6.5 10a6.5 6 0 0 1-13 0c0-4 2.5-10 6.5-10z"
  pen.fill(outline, if index % 2 == 0 { "#fff6e6" } else { "#e9bb8c" })
  pen.stroke(outline, "#a97c50", 0.7)
  pen.oval(-2.2, -10.0, 1.1, 2.2, "#ffffffaa")
}

pub fn draw_broken_egg(pen: Pen) {
  pen.disc(0.0, -6.5, 4.2, "#ffae1a")
  outline = "M-6.5-8l3 3 2-2 2.5 3 2.5-3 3-1v2a6.5 6 0 0 1-13 0z"
  pen.fill(outline, "#fff6e6")
  pen.stroke(outline, "#a97c50", 0.7)
}

// The back row comes first.
const egg_places = [
  (-11.0, -30.0), (2.0, -32.0), (15.0, -29.0), (-16.0, -21.0), (-3.0, -21.0), (10.0, -21.0),
]

pub fn draw_basket(pen: Pen, whole_eggs: Int) {
  pen.oval(0.0, -27.0, 24.0, 8.0, "#e2b95a")
  pen.stroke("M-20-26l-8-7M-19-28l-4-9M20-26l8-6M21-27l3-9", "#e2b95a", 1.4)
  for index, place in egg_places {
    pen.place(Placing { x: place.0, y: place.1, turn: place.0 / 70.0 }, () => {
      if index < whole_eggs { draw_egg(pen, index) } else { draw_broken_egg(pen) }
    })
  }

  pen.fill("M-24-23h48l-4 19q-1 4-5 4h-30q-4 0-5-4z", "#c38d48")
  pen.stroke(
    "M-22-17h44M-21-11h42M-20-5h40M-14-22l2 21M-5-22l1 21M5-22l-1 21M14-22l-2 21",
    "#8f5f2b",
    1.0,
  )
  pen.stroke("M-24-23h48", "#8f5f2b", 3.4)
  if whole_eggs < egg_places.size { pen.stroke("M9-24v9M12-24v4", "#ffae1a", 2.8) }
}
