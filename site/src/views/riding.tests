import test_tabs { BrowserTab, BoundingBox, becomes_true, css }
import ../helpers/playing { shrink, start_order, start_ride, text_of }
import ../helpers/sightlines { expect_nothing_is_covered, riders_box }
import ../helpers/windows { common_windows, every_window, short_windows }

with test_tabs

test "as a ride begins, its controls and any order's terms are in sight, and hide nothing" {
  set_time_limit(120s)
  is_order = each(false, true)
  tab = if is_order { start_order("Wednesday") } else { start_ride() }
  if is_order {
    expect text_of(tab, ".ride-terms")
      == "Grocer: Butter, 150 to 200 g · At least 5 eggs · Bell at 52 s"
  }

  for (width, height) in common_windows {
    tab.resize(width, height)
    expect_nothing_is_covered(tab, width, height)
  }
}

fn expect_short_screens_show_it_all(tab: BrowserTab) {
  for (width, height) in short_windows {
    tab.resize(width, height)
    expect_nothing_is_covered(tab, width, height)
    expect tab.bounding_box(css(".route")).width >= 120.0
    expect tab.bounding_box(css(".ride-terms span", text: "Butter, 250 g")).height < 20.0
  }
}

test "a short screen has room for Saturday's ride, before and after its second try runs out" {
  set_time_limit(120s)
  tab = start_order("Saturday")
  tab.resize(480, 320)
  tab.key_down("space")
  expect becomes_true(15s, () => tab.is_visible("Too few eggs! Take your second try."))
  expect tab.is_visible(css("button.second-try"))
  expect_short_screens_show_it_all(tab)
  tab.key_up("space")
  lost = "Too few eggs are left for this order. Pause, and start again."
  expect becomes_true(15s, () => tab.is_visible(lost))
  expect_short_screens_show_it_all(tab)
}

// Returns the rider's part of each window.
fn expect_every_window_shows_it_all(tab: BrowserTab) -> List<BoundingBox> {
  var riders = List<BoundingBox>()
  for (width, height) in every_window() {
    tab.resize(width, height)
    expect_nothing_is_covered(tab, width, height)
    expect not tab.overflows_horizontally(css(".panel, .gauge h2, .panel p, .coach, button"))
    expect tab.bounding_boxes(css("button")).all(box => min(box.width, box.height) >= 44.0)
    expect tab.bounding_box(css(".route")).width >= 120.0
    riders.push(riders_box(tab, width, height))
  }

  shrink(tab)
  riders
}

// Monday has the longest terms, and this ride brings the longest advice and the longest readings.
test "in every window, a ride is whole and clear of the rider, and its words don't move her" {
  set_time_limit(300s)
  tab = start_order("Monday", has_touch: each(false, true))
  shrink(tab)
  tab.key_down("space")
  expect becomes_true(60s, () => tab.has_text(css(".coach"), "It’s thickening."))
  riders = expect_every_window_shows_it_all(tab)

  tab.key_down("right")
  expect becomes_true(60s, () => text_of(tab, ".jar h2") == "Whipped cream")
  tab.key_up("space")
  expect riders == expect_every_window_shows_it_all(tab)
}
