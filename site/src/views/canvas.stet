import browser
import ../art/pen { Pen }

pub data Frame { pen: Pen, seconds: F64 }

// A canvas that's as sharp as the screen, and asks to be painted afresh in every frame.
pub view Canvas(on.paint: Frame, ...canvas) {
  fn animate(element: HTMLCanvasElement) {
    loop {
      now = await Window.next_frame()
      if blank_pen(element) is some(pen) { await on.paint(Frame { pen, seconds: now / 1000.0 }) }
    }
  }

  <canvas role="img" on.mount={await animate(element)} ...></canvas>
}

// This is none while the canvas has no room on the page.
fn blank_pen(canvas: HTMLCanvasElement) -> Pen? {
  (width, height) = (F64(canvas.client_width), F64(canvas.client_height))
  if width == 0.0 or height == 0.0 { return none }

  // More than two pixels to one costs time, and can hardly be seen.
  ratio = min(window.device_pixel_ratio, 2.0)
  (across, down) =
    ((width * ratio).to_int_clamped(1, 16_384), (height * ratio).to_int_clamped(1, 16_384))
  if canvas.width != across { canvas.width = across }
  if canvas.height != down { canvas.height = down }

  context = try canvas.get_context("2d")
  context.set_transform(ratio, 0, 0, ratio, 0, 0)
  context.clear_rect(0, 0, width, height)
  Pen { context, width, height }
}
