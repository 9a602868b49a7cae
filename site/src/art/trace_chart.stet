// The trace of a ride, with a column for each meter. The jar's slosh is above the road that she
// rode, and the basket's jolts are below it.
import ../rules/cream { Stage }
import ../rules/eggs { Jolt, describe_jolt, jolt_limit }
import ../rules/trace { Trace }
import ./cargo
import ./palette { red, surface_color }
import ./pen { Pen, Placing, ink }

// These are in pixels from the top of the canvas.
const slosh_top = 20.0
const slosh_base = 78.0
const road_top = 82.0
const jolt_top = 118.0
const jolt_base = 178.0
pub const chart_height = 198

const faint_ink = "#6f5a48"

// Cream's own colors are too pale to show on paper.
pub table slosh_color(stage: Stage) -> Literal {
  :runny   => "#8fbccb"
  :thick   => "#5b8fa8"
  :whipped => "#c9789a"
  :butter  => "#f0b81e"
}

pub fn draw(pen: Pen, trace: Trace) {
  if trace.samples.is_empty() { return }
  draw_slosh(pen, trace)
  for meter, sample in trace.samples {
    draw_column(pen, trace, meter, road_top, road_top + 12.0, surface_color(sample.surface))
  }

  draw_jolts(pen, trace)
  for meter in 50..trace.samples.size - 10 by 50 {
    pen.box(x_of(pen, trace, meter), jolt_base, 1.0, 5.0, faint_ink)
    pen.write("{meter} m", x_of(pen, trace, meter), jolt_base + 17.0, 12.0, faint_ink)
  }
}

fn x_of(pen: Pen, trace: Trace, meter: Int) -> F64 {
  (pen.width * F64(meter) / F64(trace.samples.size)).round()
}

// A column is a whole number of pixels tall, and at least one wide, so that the least movement
// still shows.
fn draw_column(pen: Pen, trace: Trace, meter: Int, top: F64, base: F64, color: Str) {
  left = x_of(pen, trace, meter)
  width = max(x_of(pen, trace, meter + 1) - left, 1.0)
  pen.box(left, top.floor(), width, base - top.floor(), color)
}

fn draw_slosh(pen: Pen, trace: Trace) {
  most = max(trace.samples.map(sample => sample.slosh).max() else 0, 1)
  for meter, sample in trace.samples {
    top = slosh_base - (slosh_base - slosh_top) * F64(sample.slosh) / F64(most)
    draw_column(pen, trace, meter, top, slosh_base, slosh_color(sample.stage))
  }

  pen.write("Movement in the jar", 0.0, 13.0, 14.0, ink, align: :left)
}

fn draw_jolts(pen: Pen, trace: Trace) {
  hardest = max(trace.samples.map(sample => sample.hardest_jolt).max() else 0, jolt_limit + 10)

  // Meters share a pixel on a narrow screen, so the harder jolts are drawn last.
  jolts = List.filled_by(trace.samples.size, meter => (trace.samples[meter].hardest_jolt, meter))
  for (jolt, meter) in jolts.sorted() {
    color = if jolt > jolt_limit { red } else { "#8fb982" }
    draw_column(pen, trace, meter, y_of(jolt, hardest), jolt_base, color)
  }

  limit_y = y_of(jolt_limit, hardest)
  pen.box(0.0, limit_y - 0.75, pen.width, 1.5, red)
  pen.box(0.0, jolt_base, pen.width, 1.0, faint_ink)
  pen.write("Jolts in the basket", 0.0, jolt_top - 7.0, 14.0, ink, align: :left)
  pen.write(
    "Limit {describe_jolt(jolt_limit)}",
    pen.width,
    jolt_top - 7.0,
    14.0,
    red,
    align: :right,
  )
  for meter in trace.meters_of_breaks() {
    x = (x_of(pen, trace, meter) + x_of(pen, trace, meter + 1)) / 2.0
    pen.place(Placing { x, y: limit_y + 8.0, scale: 1.3 }, () => cargo.draw_broken_egg(pen))
  }
}

fn y_of(jolt: Jolt, hardest: Jolt) -> F64 {
  jolt_base - (jolt_base - jolt_top) * F64(jolt) / F64(hardest)
}
