// The stall at the end of a ride, with the delivery laid out on its counter.
import math { tau }
import ../rules/cream { whole_lump_grams }
import ../rules/eggs { eggs_packed }
import ../rules/market { Delivery, Rosette, delivery_of }
import ../rules/orders { Order }
import ../rules/ride { Ride }
import ./buildings
import ./cargo
import ./customers
import ./palette { palette_of, red }
import ./pen { Pen, Placing, jitter }

const wall_colors = ["#f3dfc0", "#e8c4ad", "#d9dcc3"]

pub table rosette_color(rosette: Rosette) -> Literal {
  :butter => "#e0a410"
  :eggs   => "#356a9c"
  :bell   => red
}

pub fn draw(pen: Pen, ride: Ride, order: Order?, seconds: F64) {
  delivery = delivery_of(ride)
  colors = palette_of(ride.road)
  scale = min(pen.height / 290.0, pen.width / 460.0)
  pen.wash(colors.sky, colors.haze, pen.height * 0.7)
  pen.place(Placing { x: pen.width / 2.0, y: pen.height - 12.0 * scale, scale }, () => {
    draw_town(pen)
    buildings.draw_stall(
      pen,
      () => customers.draw(pen, order?.day, pleasure_in(delivery, order), seconds),
    )
    pen.place(Placing { x: -118.0, y: -80.0 }, () => draw_dairy_goods(pen, ride))
    pen.place(Placing { x: 118.0, y: -80.0 }, () => draw_eggs(pen, delivery.eggs))
    if order is none { draw_rosettes(pen, delivery) }
  })
}

fn draw_town(pen: Pen) {
  for house in -5..5 {
    (x, top) = (F64(house) * 110.0, -150.0 - 50.0 * jitter(house, 1))
    pen.box(x, top, 110.0, -top, wall_colors[house.floor_mod(3)])
    pen.fill("M{x - 4.0} {top}l59-44 59 44z", "#c08a70")
    for window in 0..4 {
      pen.box(
        x + 20.0 + F64(window % 2) * 46.0,
        top + 16.0 + F64(window / 2) * 52.0,
        24.0,
        32.0,
        "#b5c6c8",
        corner: 3.0,
      )
    }
  }

  pen.box(-600.0, -24.0, 1200.0, 40.0, "#b3afae")
}

// This is from -1 for a frown to 1 for a beam.
fn pleasure_in(delivery: Delivery, order: Order?) -> F64 {
  if order is some(taken) {
    return if taken.is_filled_by(delivery) { 1.0 } else { -0.7 }
  }

  if delivery.stage != :butter { return -0.7 }
  F64(Rosette.all.count(rosette => delivery.wins(rosette))) / 3.0
}

// Butter is turned out on a dish, and anything else stays in its jar.
fn draw_dairy_goods(pen: Pen, ride: Ride) {
  cream = ride.jar.cream
  if cream.stage != :butter {
    pen.place(Placing { scale: 1.25 }, () => cargo.draw_jar(pen, ride.jar))
    draw_slate(pen, cream.stage.label)
    return
  }

  pen.fill("M-60-10h120q-8 10-26 10h-68q-18 0-26-10z", "#fffdf8")
  pen.stroke("M-60-10h120", "#356a9c", 2.5)
  scale = (F64(cream.butter_grams()) / F64(whole_lump_grams)).sqrt()
  pen.place(Placing { y: -11.0, scale }, () => {
    pen.fill("M-44 0v-32l18-14h70v33L28 0z", "#eab21e")
    pen.fill("M-44-32l18-14h70L28-32z", "#ffe88f")
    pen.box(-44.0, -32.0, 72.0, 32.0, cargo.stage_color(:butter))

    // The pat is stamped with a bicycle.
    pen.stroke(
      "M-28-12a7 7 0 1 0 0-.1M-2-12a7 7 0 1 0 0-.1M-21-12h11l10-9h-15zM5-12l-7-14h-3",
      "#d99e14",
      1.4,
    )
  })

  draw_slate(pen, "Butter, {cream.butter_grams()} g")
}

fn draw_eggs(pen: Pen, whole: Int) {
  for index in 0..eggs_packed {
    pen.place(Placing { x: F64(index) * 21.0 - 52.5, y: -6.0, scale: 1.55 }, () => {
      if index < whole { cargo.draw_egg(pen, index) } else { cargo.draw_broken_egg(pen) }
    })
  }

  pen.box(-65.0, -9.0, 130.0, 9.0, "#e2b95a", corner: 3.0)
  draw_slate(pen, whole.with_noun("egg"))
}

fn draw_slate(pen: Pen, words: Str) {
  pen.box(-54.0, 20.0, 108.0, 34.0, "#6f4c34", corner: 4.0)
  pen.box(-51.0, 23.0, 102.0, 28.0, "#33403c", corner: 2.0)
  pen.write(words, 0.0, 41.0, 12.0, "#fffaf0")
}

fn draw_rosettes(pen: Pen, delivery: Delivery) {
  for index, rosette in Rosette.all {
    spot = Placing { x: F64(index - 1) * 42.0, y: -47.0 }
    if delivery.wins(rosette) { pen.place(spot, () => draw_rosette(pen, rosette)) }
  }
}

fn draw_rosette(pen: Pen, rosette: Rosette) {
  color = rosette_color(rosette)
  pen.fill("M-6 0l-8 36 7-4 5 6L0 8l2 30 5-6 7 4L6 0z", color)
  pen.disc(0.0, 0.0, 18.0, "#fffaf0")
  for petal in 0..10 {
    angle = F64(petal) * tau / 10.0
    pen.disc(11.5 * angle.cos(), 11.5 * angle.sin(), 5.0, color)
  }

  pen.disc(0.0, 0.0, 5.0, color)
}
