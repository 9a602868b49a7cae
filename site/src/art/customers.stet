// Whoever minds the stall: the order's customer, or the gentleman who buys an ordinary ride's
// butter.
import ../rules/orders { Day }
import ./palette { red }
import ./pen { Pen, Placing, ink }

const linen = "#fffaf0"

data Coloring { coat: Str, skin: Str, nose: Str, hair: Str }

table coloring_of(day: Day?) -> Coloring {
  none             => Coloring { coat: "#4f7a5a", skin: "#dca47a", nose: "#c98a62", hair: "#ece7dd" }
  some(:monday)    => Coloring { coat: "#f3ead8", skin: "#f0bd96", nose: "#e0a078", hair: "#8a5c38" }
  some(:tuesday)   => Coloring { coat: "#e58aa8", skin: "#a9714b", nose: "#8f5a38", hair: "#2b1d18" }
  some(:wednesday) => Coloring { coat: "#b08246", skin: "#e6b58c", nose: "#d29a6e", hair: "#5f6672" }
  some(:thursday)  => Coloring { coat: "#8a74b5", skin: "#f5cfb0", nose: "#e6b08c", hair: "#b3afae" }
  some(:friday)    => Coloring { coat: "#9c3528", skin: "#eeb08a", nose: "#d9826a", hair: "#c2622b" }
  some(:saturday)  => Coloring { coat: "#2f4668", skin: "#c98f66", nose: "#b07650", hair: "#4a3428" }
}

// `pleasure` is from -1 for a frown to 1 for a beam.
pub fn draw(pen: Pen, day: Day?, pleasure: F64, seconds: F64) {
  colors = coloring_of(day)
  pen.fill("M-46-76q-2-58 46-58t46 58z", colors.coat)
  draw_clothes(pen, day)
  pen.place(Placing { y: -154.0, turn: 0.05 * (seconds * 2.0).sin() }, () => {
    pen.oval(0.0, -4.0, 28.0, 13.0, colors.hair)
    if day is some(:tuesday | :thursday) { pen.oval(0.0, -2.0, 30.0, 27.0, colors.hair) }
    pen.oval(0.0, 0.0, 23.0, 25.0, colors.skin)
    for side in [-1.0, 1.0] {
      pen.disc(side * 9.0, -4.0, 2.2, ink)
      pen.disc(side * 15.0, 5.0, 4.5, "#d9826a")
      pen.stroke("M{side * 5.0} {-10.0 - 2.0 * pleasure}L{side * 14.0} -11", colors.hair, 3.0)
    }

    // The innkeeper's beard goes under his mouth, and the gentleman's mustache over his.
    if day == :friday {
      pen.fill("M-24 0q4 12 24 7q20 5 24-7q4 36-24 38q-28-2-24-38z", colors.hair)
    }

    pen.stroke("M-8 {16.0 - 2.0 * pleasure}q8 {9.0 * pleasure} 16 0", ink, 2.0)
    if day is none {
      pen.fill("M0 5q-9-2-16 7q10 2 16-3q6 5 16 3q-7-9-16-7z", colors.hair)
    }

    pen.disc(0.0, 2.0, 4.2, colors.nose)
    draw_headwear(pen, day, colors.hair)
  })
}

fn draw_clothes(pen: Pen, day: Day?) {
  match day {
    none => {
      pen.fill("M-14-134L0-96l14-38z", linen)
      pen.fill("M0-124l-11-6v12l22-12v12z", red)
    }
    some(:monday) => {
      // He has a loaf under his arm.
      pen.fill("M-17-132L0-112l17-20z", "#356a9c")
      pen.stroke("M24-82l26-52", "#d0924a", 15.0)
      pen.stroke("M30-102l8 1M36-114l8 1M42-126l8 1", "#f7dfae", 2.5)
    }
    some(:tuesday) => {
      pen.box(-20.0, -116.0, 40.0, 40.0, linen, corner: 8.0)
      pen.stroke("M-10-112v34M0-112v34M10-112v34", "#d6527c", 4.0)
    }
    some(:wednesday) => {
      pen.fill("M-12-134L0-112l12-22z", linen)
      pen.fill("M-22-112h44l6 36h-56z", "#2f7040")
      pen.stroke("M-20-112l4-19M20-112l-4-19", "#2f7040", 4.0)
    }
    some(:thursday) => {
      // She wears pearls, and has brought her cup.
      for pearl in -3..=3 {
        pen.disc(F64(pearl) * 6.0, -116.0 - F64(pearl * pearl), 3.0, linen)
      }

      pen.fill("M12-102h26q0 18-13 18t-13-18z", linen)
      pen.stroke("M37-98q10 2-2 9M8-82h34", linen, 3.0)
    }
    some(:friday) => {
      // He has a tankard in his hand.
      pen.fill("M-16-132h32l-6 56h-20z", linen)
      pen.stroke("M48-106q16 8 0 18", "#69707a", 4.0)
      pen.box(24.0, -112.0, 24.0, 32.0, "#aab2ba", corner: 3.0)
      pen.oval(36.0, -113.0, 14.0, 6.0, linen)
    }
    some(:saturday) => {
      // She carries a wooden spoon.
      pen.fill("M-16-132L0-122l16-10 6 56h-44z", linen)
      pen.stroke("M36-80l14-52", "#c58642", 4.0)
      pen.oval(52.0, -140.0, 7.0, 11.0, "#c58642")
    }
  }
}

fn draw_headwear(pen: Pen, day: Day?, hair: Str) {
  match day {
    none => {
      pen.fill("M-21-18a21 22 0 0 1 42 0z", ink)
      pen.stroke("M-29-18h58", ink, 4.5)
    }
    some(:monday) => {
      for puff in [-17.0, 0.0, 17.0] { pen.disc(puff, -44.0 + puff.abs() / 4.0, 14.0, "#ffffff") }
      pen.box(-20.0, -34.0, 40.0, 17.0, "#ffffff")
      pen.stroke("M-20-27h40", "#d9cdb6", 1.5)
    }
    some(:tuesday) => {
      pen.disc(0.0, -37.0, 13.0, hair)
      pen.fill("M-23-8q0-22 23-22t23 22q-10-12-23-13q-13 1-23 13z", hair)
      pen.fill("M0-29l-18-10v18l36-18v18z", "#d6527c")
    }
    some(:wednesday) => {
      pen.box(-20.0, -36.0, 40.0, 18.0, "#e9cb7c", corner: 2.0)
      pen.box(-20.0, -26.0, 40.0, 6.0, "#2f7040")
      pen.stroke("M-33-18h66", "#d9b45a", 4.5)
      pen.stroke("M-15-4a6 6 0 1 0 0-.1M3-4a6 6 0 1 0 0-.1M-3-5h6", ink, 1.3)
    }
    some(:thursday) => {
      pen.fill("M-19-20q2-20 19-20t19 20z", "#8a74b5")
      pen.oval(0.0, -21.0, 39.0, 6.0, "#a590cc")
      for flower in [-12.0, -2.0, 8.0] { pen.disc(flower, -28.0, 5.0, "#f08d7e") }
    }
    some(:friday) => pen.stroke("M-5-24q0-7 5-7M2-24q2-5 7-5", hair, 2.5)
    some(:saturday) => {
      pen.oval(0.0, -28.0, 27.0, 16.0, linen)
      pen.stroke("M-24-22q24-6 48 0", "#2f4668", 3.0)
      for frill in -3..=3 {
        pen.disc(F64(frill) * 8.0, -19.0 + F64(frill * frill) / 2.0, 4.5, linen)
      }
    }
  }
}
