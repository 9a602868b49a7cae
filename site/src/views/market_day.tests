import test_tabs { BrowserTab, becomes_true, css, wait }
import ../helpers/playing { hold_to_market, shrink, start_ride, text_of }
import ../helpers/windows { is_in_window, layout_in }

test "a pad that was held to the end doesn't take Space from the buttons" with test_tabs {
  set_time_limit(120s)
  tab = start_ride(road: "Oak Hollow")
  tab.point_at("Pedal", 20.0, 20.0)
  tab.pointer_down()
  hold_to_market(tab, ["right"])
  tab.pointer_up()
  tab.press_in("Ride again", "space")
  expect text_of(tab, ".meters") == "180 m to market"
}

fn arrive_in(width: Int, height: Int) -> BrowserTab {
  tab = start_ride(road: "Oak Hollow")
  shrink(tab)
  for key in ["space", "right"] { tab.key_down(key) }
  wait(28s)
  tab.resize(width, height)
  expect becomes_true(5s, () => tab.count(css(".market")) == 1)
  expect text_of(tab, ".journey, dd.total") == "Oak Hollow in 30 seconds | £0.80"
  wait(750ms)
  tab
}

test "turning a tablet or widening a window doesn't stretch the stall" with test_tabs {
  set_time_limit(120s)
  tab = arrive_in(768, 954)
  _ = layout_in(tab, 1024, 698)
  expect tab.bounding_box(css(".stall")).height == 410.0
  expect tab.bounding_boxes(css("button, .trace")).all(box => is_in_window(box, 1024, 698))

  _ = layout_in(tab, 768, 730)
  widened = layout_in(tab, 1536, 730)
  tab.close()
  expect widened == layout_in(arrive_in(1536, 730), 1536, 730)
}

// On its side, a phone arrives scrolled down to the customer's remark.
test "a phone that's turned shows the stall as if she had arrived that way" with test_tabs {
  set_time_limit(120s)
  (width, height) = each((320, 568), (568, 320))
  tab = arrive_in(height, width)
  turned = layout_in(tab, width, height)
  tab.close()
  expect turned == layout_in(arrive_in(width, height), width, height)
}

test "a phone's bars can slide away without scrolling the stall back" with test_tabs {
  set_time_limit(120s)
  tab = arrive_in(390, 664)
  tab.scroll_by(css(".stall"), 0.0, 100.0)
  scrolled = layout_in(tab, 390, 664)
  expect tab.bounding_box(css(".stall")).y < 0.0
  expect layout_in(tab, 390, 720)[1..] == scrolled[1..]
}
