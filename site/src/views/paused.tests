import test_tabs { BrowserTab, css, wait }
import ../playing { start_ride, text_of }

with test_tabs

fn ride_a_little() -> BrowserTab {
  tab = start_ride()
  tab.resize(600, 400)
  tab.key_down("space")
  wait(2250ms)
  tab
}

test "a pause stops the bicycle and the clock, and forgets the keys" {
  tab = ride_a_little()
  tab.press(each("p", "escape"))
  before = text_of(tab, ".progress span")
  tab.key_up("space")
  wait(3s)
  expect text_of(tab, ".progress span") == before
  tab.press(each("p", "escape", "enter"))
  expect tab.count(css(".held")) == 0
  wait(1250ms)
  expect text_of(tab, "[role=timer]") == "Bell in 57 s"
}

test "after the pause button has been clicked, Space pedals and doesn't pause again" {
  tab = start_ride()
  tab.click("Pause")
  tab.click("Ride on")
  tab.key_down("space")
  expect tab.count(css(".held")) == 1
  tab.key_up("space")
  expect not tab.is_visible("Ride on")
}

test "letting go of the pedal after clicking Pause doesn't ride on" {
  tab = ride_a_little()
  tab.click("Pause")
  tab.key_repeat("space")
  tab.key_up("space")
  expect tab.is_visible("Ride on")
}

test "leaving the tab pauses the ride" {
  tab = ride_a_little()
  tab.hide()
  wait(1m)
  tab.show()
  expect tab.is_visible("Ride on")
  expect text_of(tab, "[role=timer]") == "Bell in 58 s"
}

test "R starts the road again, whether or not it's paused" {
  tab = ride_a_little()
  tab.key_up("space")
  if each(false, true) { tab.press("p") }
  tab.press("r")
  wait(1s)
  expect text_of(tab, ".progress span") == "270 m to market | Bell in 60 s"
  tab.key_down("space")
  wait(1250ms)
  expect text_of(tab, "[role=timer]") == "Bell in 59 s"
}
