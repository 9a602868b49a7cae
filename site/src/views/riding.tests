import test_tabs { BrowserTab, css }
import ../art/camera { expect_road_in_sight, upright_phones }
import ../playing { start_order, text_of }

with test_tabs

pub fn expect_nothing_is_covered(tab: BrowserTab, width: Int, height: Int) {
  boxes = tab.bounding_boxes(css(".pad, .panel, .coach, .tools, .second-try"))
  for index, box in boxes {
    expect boxes[..index].all(other => not other.overlaps(box))
    expect 0.0 <= box.x <= F64(width) - box.width and 0.0 <= box.y <= F64(height) - box.height
  }
}

test "an order's terms stay in sight on any screen, and hide nothing" {
  tab = start_order("Wednesday")
  expect text_of(tab, ".order") == "Grocer: Butter, 150 to 200 g · At least 5 eggs · Bell at 52 s"
  for (width, height) in [(1280, 800), (800, 1000), (740, 360)] {
    tab.resize(width, height)
    expect_nothing_is_covered(tab, width, height)
  }

  for (width, height) in upright_phones {
    tab.resize(width, height)
    expect_nothing_is_covered(tab, width, height)
    expect_road_in_sight(tab, width, height)
  }
}
