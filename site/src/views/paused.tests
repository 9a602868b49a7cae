import test_tabs { BrowserTab, css, wait }
import ../helpers/playing { shrink_but_fit, start_order, start_ride, text_of }
import ../helpers/windows { every_window, is_in_window, is_inside }

with test_tabs

fn ride_a_little() -> BrowserTab {
  tab = start_ride()
  shrink_but_fit(tab)
  tab.key_down("space")
  wait(2250ms)
  tab
}

test "a pause stops the bicycle and the clock, and forgets the keys" {
  tab = ride_a_little()
  tab.press(each("p", "escape"))
  before = text_of(tab, ".progress span")
  tab.key_up("space")
  wait(3s)
  expect text_of(tab, ".progress span") == before
  tab.press(each("p", "escape", "enter"))
  expect tab.count(css(".held")) == 0
  wait(1250ms)
  expect text_of(tab, "[role=timer]") == "Bell in 57 s"
}

test "after the pause button has been clicked, Space pedals and doesn't pause again" {
  tab = start_ride()
  tab.click("Pause")
  tab.click("Ride on")
  tab.key_down("space")
  expect tab.count(css(".held")) == 1
  tab.key_up("space")
  expect not tab.is_visible("Ride on")
}

test "letting go of the pedal after clicking Pause doesn't ride on" {
  tab = ride_a_little()
  tab.click("Pause")
  tab.key_repeat("space")
  tab.key_up("space")
  expect tab.is_visible("Ride on")
}

fn hold_on_and_let_go(tab: BrowserTab, key: Str, is_paused: Bool) {
  for _ in 0..2 {
    tab.key_repeat(key)
    expect tab.is_visible("Ride on") == is_paused
  }

  tab.key_up(key)
  expect tab.is_visible("Ride on") == is_paused
}

test "no key that's held into a pause ends it, and none that's held out of one starts another" {
  set_time_limit(120s)
  tab = start_ride()
  shrink_but_fit(tab)
  for key in ["p", "escape", "space", "enter", "m", "up", "down", "left", "right"] {
    tab.key_down(key)
    if not tab.is_visible("Ride on") { tab.click("Pause") }
    hold_on_and_let_go(tab, key, is_paused: true)

    tab.key_down(key)
    if tab.is_visible("Ride on") { tab.click("Ride on") }
    hold_on_and_let_go(tab, key, is_paused: false)
  }
}

test "leaving the tab pauses the ride" {
  tab = ride_a_little()
  tab.hide()
  wait(1m)
  tab.show()
  expect tab.is_visible("Ride on")
  expect text_of(tab, "[role=timer]") == "Bell in 58 s"
}

test "R starts the road again, whether or not it's paused" {
  tab = ride_a_little()
  tab.key_up("space")
  if each(false, true) { tab.press("p") }
  tab.press("r")
  wait(1s)
  expect text_of(tab, ".progress span") == "270 m to market | Bell in 60 s"
  tab.key_down("space")
  wait(1250ms)
  expect text_of(tab, "[role=timer]") == "Bell in 59 s"
}

fn pause_saturdays_ride(has_touch: Bool, width: Int, height: Int) -> BrowserTab {
  tab = start_order("Saturday", has_touch: has_touch)
  tab.resize(width, height)
  if has_touch { tab.tap("Pause") } else { tab.press("p") }
  tab
}

fn expect_buttons_in_sight(tab: BrowserTab, width: Int, height: Int) {
  dialog = tab.bounding_box(css("dialog"))
  expect is_in_window(dialog, width, height)
  expect tab.bounding_boxes(css("dialog button")).all(button => is_inside(button, dialog))
}

test "on a small screen, the pause's buttons are in sight, and its reminder scrolls past them" {
  (has_touch, width, height) = each((true, 320, 454), (true, 480, 320), (false, 740, 360))
  tab = pause_saturdays_ride(has_touch, width, height)
  expect text_of(tab, "dialog button") == "Back to the book | Start again | Ride on"
  expect_buttons_in_sight(tab, width, height)

  tab.scroll_by(css("dialog"), 0.0, -2000.0)
  expect_buttons_in_sight(tab, width, height)
  expect is_inside(tab.bounding_box(css("dialog h2")), tab.bounding_box(css("dialog")))

  tab.scroll_by(css("dialog"), 0.0, 2000.0)
  expect_buttons_in_sight(tab, width, height)
  top_of_buttons = tab.bounding_box(css("dialog footer")).y
  reminder = tab.bounding_boxes(css("dialog li, dialog .keys-only"))
  expect reminder.all(box => box.y + box.height <= top_of_buttons)
}

test "the pause's buttons are in sight in every window, without scrolling" {
  set_time_limit(300s)
  tab = pause_saturdays_ride(each(false, true), 1280, 800)
  for (width, height) in every_window() {
    tab.resize(width, height)
    expect_buttons_in_sight(tab, width, height)
  }
}
