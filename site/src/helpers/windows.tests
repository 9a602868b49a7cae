// The sizes of window that the tests try, as a width and a height.
import random
import test_tabs { BrowserTab, BoundingBox, css, wait }

const upright_phones = [(320, 568), (375, 553), (360, 640), (360, 700), (390, 800), (430, 932)]
const wide_windows = [(1280, 800), (1280, 640), (1024, 540), (800, 1000), (932, 430), (740, 360)]
pub const short_windows = [(360, 512), (320, 454), (412, 500), (360, 521), (480, 320), (568, 320)]
pub const common_windows = upright_phones[..] + wide_windows + short_windows

// In these, the scene has to make way for a ride's controls.
pub const cramped_windows = [(360, 521), (480, 320), (1024, 540)]

// A desktop, and a tablet and a phone each way up.
pub const unlike_windows = [(1536, 730), (1024, 698), (768, 954), (664, 390), (390, 664)]

// Windows from the smallest up: those on each side of a size at which the layout changes, and some
// that are drawn at random.
pub fn every_window() -> List<(Int, Int)> {
  var windows = List<(Int, Int)>(), rng = random.new(1)
  for width in [320, 399, 400, 454, 479, 480, 640, 760, 761, 840, 841, 1280] {
    for height in [320, 454, 520, 521, 639, 640, 700, width, width + 1] {
      windows.push((width, height))
    }
  }

  for _ in 0..40 { windows.push((320 + rng.below(1100), 320 + rng.below(800))) }
  windows.filter(((width, height)) => width >= 480 or height >= 454)
}

pub fn is_inside(inner: BoundingBox, outer: BoundingBox) -> Bool {
  outer.x <= inner.x <= outer.x + outer.width - inner.width
    and outer.y <= inner.y <= outer.y + outer.height - inner.height
}

pub fn is_in_window(box: BoundingBox, width: Int, height: Int) -> Bool {
  is_inside(box, BoundingBox { x: 0.0, y: 0.0, width: F64(width), height: F64(height) })
}

// Where the parts of any screen are, once it has been drawn in a window of this size.
pub fn layout_in(tab: BrowserTab, width: Int, height: Int) -> List<BoundingBox> {
  tab.resize(width, height)
  wait(750ms)
  tab.bounding_boxes(css(".panel, canvas, h1, button"))
}
