// The dairy at the start of the road, and the stall at its end. Each stands on its origin.
import ./pen { Pen, ink }

pub fn draw_dairy(pen: Pen) {
  pen.box(-60.0, -268.0, 28.0, 60.0, "#a5553c")
  pen.box(-330.0, -160.0, 370.0, 160.0, "#fbf3df")
  pen.box(-330.0, -22.0, 370.0, 22.0, "#cfc3ab")
  pen.fill("M-350-150q10-70 50-92H10q40 22 50 92z", "#d2a552")
  pen.stroke("M-348-152H58M-312-226H22", "#a97c38", 7.0)
  for straw in 0..14 {
    pen.stroke("M{straw * 25 - 308} -206v{20 + straw % 3 * 8}", "#a97c3888", 2.0)
  }

  pen.box(-236.0, -122.0, 62.0, 122.0, "#4f8f77", corner: 4.0)
  pen.disc(-184.0, -60.0, 3.0, ink)
  pen.box(-140.0, -132.0, 150.0, 42.0, "#356a9c", corner: 6.0)
  pen.write("DAIRY", -65.0, -102.0, 27.0, "#fffaf0")
  for x in [-140.0, -102.0] {
    pen.fill("M{x} 6v-38l7-10v-9h16v9l7 10V6z", "#aab2ba")
    pen.stroke("M{x} -30h30m-25-22h20", "#69707a", 3.5)
  }
}

// Whoever minds the stall is drawn behind its counter, whose top is at a y of -80.
pub fn draw_stall(pen: Pen, draw_keeper: fn()) {
  pen.box(-190.0, -240.0, 380.0, 170.0, "#3b2a2022")
  pen.stroke("M-190 0v-240M190 0v-240", "#6f4c34", 9.0)
  draw_keeper()
  pen.box(-194.0, -76.0, 388.0, 76.0, "#c58642")
  pen.stroke("M-194-50h388M-194-25h388", "#8a552666", 1.5)
  pen.box(-206.0, -80.0, 412.0, 10.0, "#8a5c38", corner: 3.0)
  for stripe in 0..11 {
    (top, bottom) = (stripe * 34 - 187, stripe * 40 - 220)
    pen.fill(
      "M{top} -266h34L{bottom + 40} -228h-40z",
      if stripe % 2 == 0 { "#c9453a" } else { "#fffaf0" },
    )
    pen.fill(
      "M{bottom} -228.5h40a20 14 0 0 1-40 0z",
      if stripe % 2 == 0 { "#a8332a" } else { "#eadfc8" },
    )
  }
}
