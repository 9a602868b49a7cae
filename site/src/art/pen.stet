// A few words for drawing flat shapes on a canvas. An outline is written as an SVG path.
import browser
import math { tau }

pub const ink = "#3b2a20"
pub const serif = "Georgia, 'Liberation Serif', serif"

// The width and the height are the canvas's, in CSS pixels.
pub data Pen { context: CanvasRenderingContext2D, width: F64, height: F64 }

pub fn Pen.fill(self, outline: Str, color: Str) {
  @context.fill_style = color
  @context.fill(Path2D(outline))
}

pub fn Pen.stroke(self, outline: Str, color: Str, width: F64) {
  @context.stroke_style = color
  @context.line_width = width
  @context.line_cap = :round
  @context.line_join = :round
  @context.stroke(Path2D(outline))
}

pub fn Pen.oval(self, x: F64, y: F64, x_radius: F64, y_radius: F64, color: Str) {
  @context.fill_style = color
  @context.begin_path()
  @context.ellipse(x, y, x_radius, y_radius, 0, 0, tau)
  @context.fill()
}

pub fn Pen.disc(self, x: F64, y: F64, radius: F64, color: Str) {
  @oval(x, y, radius, radius, color)
}

pub fn Pen.box(self, x: F64, y: F64, width: F64, height: F64, color: Str, corner: F64 = 0.0) {
  @context.fill_style = color
  if corner == 0.0 {
    @context.fill_rect(x, y, width, height)
    return
  }

  @context.begin_path()
  @context.round_rect(x, y, width, height, [corner])
  @context.fill()
}

pub fn Pen.write(
  self,
  text: Str,
  x: F64,
  y: F64,
  size: F64,
  color: Str,
  align: CanvasTextAlign = :center,
  halo: Str? = none,
) {
  @context.font = "bold {size}px {serif}"
  @context.text_align = align
  if halo is some(halo_color) {
    @context.stroke_style = halo_color
    @context.line_width = size / 4.0
    @context.line_join = :round
    @context.stroke_text(text, x, y)
  }

  @context.fill_style = color
  @context.fill_text(text, x, y)
}

// Fills the whole canvas with a color that changes from the top down to `depth`.
pub fn Pen.wash(self, top: Str, bottom: Str, depth: F64) {
  gradient = @context.create_linear_gradient(0, 0, 0, depth)
  gradient.add_color_stop(0, top)
  gradient.add_color_stop(1, bottom)
  @context.fill_style = gradient
  @context.fill_rect(0, 0, @width, @height)
}

// Where a drawing's origin goes, and how it's changed there.
pub data Placing {
  x: F64 = 0.0,
  y: F64 = 0.0,
  scale: F64 = 1.0,
  turn: F64 = 0.0,
  opacity: F64 = 1.0,
}

pub fn Pen.place(self, placing: Placing, draw: fn()) {
  @context.save()
  @context.translate(placing.x, placing.y)
  @context.rotate(placing.turn)
  @context.scale(placing.scale, placing.scale)
  @context.global_alpha = @context.global_alpha * placing.opacity
  draw()
  @context.restore()
}

pub fn Pen.inside(self, outline: Str, draw: fn()) {
  @context.save()
  @context.clip(Path2D(outline))
  draw()
  @context.restore()
}

// The outline of a graph, in `steps` straight pieces.
pub fn curve(left: F64, right: F64, steps: Int, y_at: fn(F64) -> F64) -> Text {
  var outline = "M"
  for step in 0..=steps {
    x = left + (right - left) * F64(step) / F64(steps)
    outline.add(" {x} {y_at(x)}")
  }

  outline
}

// A number from 0 to 1 that looks random, but is the same in every frame.
pub fn jitter(index: Int, salt: Int) -> F64 {
  ((F64(index) * 12.9898 + F64(salt) * 78.233).sin() * 43758.5453).floor_mod(1.0)
}
