import test_tabs { BrowserTab, BoundingBox, becomes_true, css }
import ../art/camera { expect_road_in_sight, riders_box, upright_phones }
import ../helpers/playing { every_window, is_in_window, shrink, start_order, text_of }

with test_tabs

pub fn expect_nothing_is_covered(tab: BrowserTab, width: Int, height: Int) {
  boxes = tab.bounding_boxes(css(".pad, .panel, .coach, .tools, .second-try"))
  rider = riders_box(tab, width, height)
  for index, box in boxes {
    expect boxes[..index].all(other => not other.overlaps(box))
    expect is_in_window(box, width, height) and not box.overlaps(rider)
  }
}

test "an order's terms stay in sight on any screen, and hide nothing" {
  tab = start_order("Wednesday")
  expect text_of(tab, ".order") == "Grocer: Butter, 150 to 200 g · At least 5 eggs · Bell at 52 s"
  for (width, height) in [(1280, 800), (800, 1000), (740, 360)] {
    tab.resize(width, height)
    expect_nothing_is_covered(tab, width, height)
  }

  for (width, height) in upright_phones {
    tab.resize(width, height)
    expect_nothing_is_covered(tab, width, height)
    expect_road_in_sight(tab, width, height)
  }
}

fn expect_short_screens_show_it_all(tab: BrowserTab) {
  short = [(360, 512), (320, 454), (412, 500), (360, 521), (480, 320), (568, 320)]
  for (width, height) in short {
    tab.resize(width, height)
    expect_nothing_is_covered(tab, width, height)
    expect tab.bounding_box(css(".route")).width >= 120.0
    expect tab.bounding_box(css(".order span", text: "Butter, 250 g")).height < 20.0
  }
}

test "a short screen has room for Saturday's ride, before and after its second try runs out" {
  set_time_limit(120s)
  tab = start_order("Saturday")
  tab.resize(480, 320)
  tab.key_down("space")
  expect becomes_true(15s, () => tab.is_visible("Too few eggs! Take your second try."))
  expect tab.is_visible(css("button.second-try"))
  expect_short_screens_show_it_all(tab)
  tab.key_up("space")
  lost = "Too few eggs are left for this order. Pause, and start again."
  expect becomes_true(15s, () => tab.is_visible(lost))
  expect_short_screens_show_it_all(tab)
}

// Returns the rider's part of each window.
fn expect_every_window_shows_it_all(tab: BrowserTab) -> List<BoundingBox> {
  var riders = List<BoundingBox>()
  for (width, height) in every_window() {
    tab.resize(width, height)
    expect_nothing_is_covered(tab, width, height)
    if height > width { expect_road_in_sight(tab, width, height) }
    expect not tab.overflows_horizontally(css(".panel, .gauge h2, .panel p, .coach, button"))
    expect tab.bounding_boxes(css("button")).all(box => min(box.width, box.height) >= 44.0)
    expect tab.bounding_box(css(".route")).width >= 120.0
    riders.push(riders_box(tab, width, height))
  }

  shrink(tab)
  riders
}

// Monday has the longest terms, and this ride brings the longest advice and the longest readings.
test "in every window, a ride is whole and clear of the rider, and its words don't move her" {
  set_time_limit(300s)
  tab = start_order("Monday", has_touch: each(false, true))
  shrink(tab)
  tab.key_down("space")
  expect becomes_true(60s, () => tab.has_text(css(".coach"), "It’s thickening."))
  riders = expect_every_window_shows_it_all(tab)

  tab.key_down("right")
  expect becomes_true(60s, () => text_of(tab, ".jar h2") == "Whipped cream")
  tab.key_up("space")
  expect riders == expect_every_window_shows_it_all(tab)
}
