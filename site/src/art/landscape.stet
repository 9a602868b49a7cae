// The country behind the road, in layers that pass more slowly the further off they are.
import math { tau }
import ../rules/road { Road }
import ./camera { Camera }
import ./palette { Palette, palette_of }
import ./pen { Pen, Placing, curve, ink, jitter }

pub fn draw(pen: Pen, camera: Camera, road: Road, seconds: F64) {
  colors = palette_of(road)
  pen.wash(colors.sky, colors.haze, pen.height * 0.55)
  draw_sky(pen, camera.distant(0.02))
  draw_far_hills(pen, camera.distant(0.06), colors)
  draw_near_hills(pen, camera.distant(0.16), road, seconds)
  draw_field(pen, camera.distant(0.45), road, seconds)
}

fn draw_sky(pen: Pen, layer: Camera) {
  layer.shoot(pen, () => {
    sun_x = layer.left * 0.6 + layer.right * 0.4
    pen.disc(sun_x, -205.0, 64.0, "#fff7d655")
    pen.disc(sun_x, -205.0, 40.0, "#fff3bd")
    layer.along(330.0, (index, x) => {
      y = -140.0 + (layer.top + 170.0) * jitter(index, 1)
      pen.place(Placing { x, y, scale: 0.7 + 0.6 * jitter(index, 2) }, () => {
        pen.fill(
          "M-60 0a18 18 0 0 1 6-35a30 30 0 0 1 54-14a24 24 0 0 1 42 15a17 17 0 0 1 8 34z",
          "#ffffffc8",
        )
      })
    })
  })
}

fn fill_below(pen: Pen, layer: Camera, color: Str, y_at: fn(F64) -> F64) {
  pen.fill("{curve(layer.left, layer.right, 60, y_at)} V{layer.bottom} H{layer.left}z", color)
}

fn draw_far_hills(pen: Pen, layer: Camera, colors: Palette) {
  layer.shoot(pen, () => {
    fill_below(
      pen,
      layer,
      colors.far_hills,
      x => -100.0 + 34.0 * (x / 190.0).sin() + 14.0 * (x / 77.0).cos(),
    )
  })
}

fn hill_y(x: F64) -> F64 {
  -48.0 + 22.0 * (x / 150.0 + 2.0).sin() + 8.0 * (x / 61.0).sin()
}

fn draw_near_hills(pen: Pen, layer: Camera, road: Road, seconds: F64) {
  colors = palette_of(road)
  layer.shoot(pen, () => {
    fill_below(pen, layer, colors.near_hills, hill_y)
    layer.along(70.0, (index, start) => {
      x = start + 50.0 * jitter(index, 3)
      if road.country == :boardwalk and index.floor_mod(12) == 3 {
        pen.place(Placing { x, y: hill_y(x) + 8.0 }, () => draw_mill(pen, seconds))
      } else if road.country == :wood or jitter(index, 4) < 0.5 {
        scale = 0.16 + 0.12 * jitter(index, 5)
        pen.place(Placing { x, y: hill_y(x) + 12.0, scale }, () => draw_tree(pen, colors))
      }
    })
  })
}

// The field is a pasture, a river or the floor of a wood.
fn draw_field(pen: Pen, layer: Camera, road: Road, seconds: F64) {
  colors = palette_of(road)
  layer.shoot(pen, () => {
    fill_below(pen, layer, colors.field, x => 4.0 * (x / 130.0).sin() - 8.0)
    layer.along(260.0, (index, start) => {
      spot = Placing { x: start + 120.0 * jitter(index, 6), y: 8.0 + 14.0 * jitter(index, 7) }
      size = jitter(index, 8)
      match road.country {
        :lane if index % 2 != 0 => pen.place(spot, () => draw_cow(pen, seconds + F64(index)))
        :lane =>
          pen.place(Placing { ..spot, scale: 0.6 + 0.3 * size }, () => draw_tree(pen, colors))
        :boardwalk => pen.place(spot, () => draw_duck(pen, seconds + F64(index)))
        :wood =>
          pen.place(Placing { ..spot, scale: 1.0 + 0.6 * size }, () => draw_tree(pen, colors))
      }
    })
  })
}

fn draw_tree(pen: Pen, colors: Palette) {
  pen.fill("M-22 0q14-10 13-80l-26-40 8-6 27 30 26-34 8 6-25 44q-1 70 13 80z", "#6f4c34")
  pen.disc(-52.0, -136.0, 40.0, colors.leaves)
  pen.disc(52.0, -140.0, 42.0, colors.leaves)
  pen.disc(0.0, -164.0, 58.0, colors.leaves)
  pen.disc(14.0, -182.0, 35.0, colors.lit_leaves)
  pen.disc(58.0, -152.0, 25.0, colors.lit_leaves)
  pen.disc(-46.0, -150.0, 19.0, colors.lit_leaves)
}

fn draw_cow(pen: Pen, seconds: F64) {
  pen.stroke("M-22-18V0M-13-18V0M14-18V0M22-18V0", "#f3ead8", 6.0)
  pen.stroke("M-29-40q-8 4 {-6.0 + 4.0 * (seconds * 2.0).sin()} 24", ink, 2.0)
  pen.box(-30.0, -46.0, 60.0, 32.0, "#fffaf0", corner: 12.0)
  pen.fill("M-18-46q-4 18 10 16t10-16zM8-14q-2-16 10-14t4 14z", ink)
  pen.place(Placing { x: 27.0, y: -38.0, turn: 0.6 + 0.25 * seconds.sin() }, () => {
    pen.box(-3.0, -9.0, 26.0, 17.0, ink, corner: 7.0)
    pen.box(16.0, -7.0, 11.0, 15.0, "#efb5a8", corner: 5.0)
    pen.stroke("M2-9l-1-6", "#fffaf0", 3.0)
  })
}

fn draw_duck(pen: Pen, seconds: F64) {
  pen.stroke("M-30 2h60M-120 12h44M60-12h50M84 22h30M-60 44h56", "#ffffff70", 2.5)
  pen.place(Placing { turn: 0.08 * (seconds * 2.0).sin() }, () => {
    pen.fill("M-19-15q8 5 22 2v-8a7 7 0 1 1 11 4q8 17-6 17h-14q-11-1-13-15z", "#fffaf0")
    pen.fill("M16-25l9 3-9 3z", "#ef9b2d")
    pen.disc(12.0, -24.0, 1.2, ink)
  })
}

fn draw_mill(pen: Pen, seconds: F64) {
  pen.fill("M-26 0l10-84h32l10 84z", "#f7efdf")
  pen.fill("M-19-84q19-30 38 0zM-6 0v-16a6 6 0 0 1 12 0V0z", "#a5553c")
  for sail in 0..4 {
    pen.place(Placing { y: -84.0, turn: seconds * 0.5 + F64(sail) * tau / 4.0 }, () => {
      pen.box(14.0, 0.0, 50.0, 14.0, "#fffdf5")
      pen.stroke("M0 0h64v14H14V0M30 0v14M47 0v14", "#6f4c34", 1.6)
    })
  }
}
