// All six customers, cheering a full order book under a fall of confetti.
import ../rules/orders { Day }
import ./customers
import ./palette { red }
import ./pen { Pen, Placing, jitter }

const confetti_colors = [red, "#f0b81e", "#356a9c", "#4f8f55"]

pub fn draw(pen: Pen, seconds: F64) {
  pen.wash("#ffe88f", "#fff6d2", pen.height)
  spacing = pen.width / F64(Day.all.size)
  scale = min(pen.height / 150.0, spacing / 104.0)
  for index, day in Day.all {
    // A customer is drawn from the waist up, which is at a y of -76.
    waist = 76.0 + 4.0 * (1.0 + (seconds * 5.0 + F64(index) * 2.0).sin())
    spot = Placing { x: (F64(index) + 0.5) * spacing, y: pen.height + waist * scale, scale }
    pen.place(spot, () => customers.draw(pen, day, 1.0, seconds + F64(index)))
  }

  for flake in 0..48 {
    fall = (jitter(flake, 2) + seconds * (0.15 + 0.2 * jitter(flake, 3))).floor_mod(1.0)
    spot = Placing {
      x: pen.width * jitter(flake, 1),
      y: pen.height * fall,
      turn: seconds * 2.0 + F64(flake),
    }

    pen.place(spot, () => pen.box(-3.0, -1.5, 6.0, 3.0, confetti_colors[flake % 4]))
  }
}
