// Taps on the buttons of a ride, the pause and the stall, on a phone.
import test_tabs { BrowserTab, css, wait }
import ./playing { start_ride, text_of }

with test_tabs

fn start_on_phone(road: Str) -> BrowserTab {
  tab = start_ride(road: road, has_touch: true)
  tab.resize(390, 664)
  tab
}

fn tap_with_second_finger(tab: BrowserTab, button: Str) {
  tab.finger_down(button, 20.0, 20.0, finger: 2)
  tab.finger_up(finger: 2)
}

fn tap_while_leaving_the_pedal(tab: BrowserTab, button: Str) {
  tab.finger_down("Pedal", 20.0, 20.0)
  tab.finger_down(button, 20.0, 20.0, finger: 2)
  tab.finger_up()
  tab.finger_up(finger: 2)
}

fn tap_while_resting_on_the_scenery(tab: BrowserTab, button: Str) {
  tab.finger_down(css(".riding"), 200.0, 400.0)
  tap_with_second_finger(tab, button)
  tab.finger_up()
}

test "the sound's button takes a tap as the pedal is let go, or while a finger rests" {
  tab = start_on_phone("Dairy Lane")
  tap_while_leaving_the_pedal(tab, "Turn the sound off")
  expect tab.is_visible("Turn the sound on")
  tap_while_resting_on_the_scenery(tab, "Turn the sound on")
  expect tab.is_visible("Turn the sound off")
}

test "Pause takes those taps too, and they press nothing in the pause" {
  tab = start_on_phone("Dairy Lane")
  if each(false, true) {
    tap_while_leaving_the_pedal(tab, "Pause")
  } else {
    tap_while_resting_on_the_scenery(tab, "Pause")
  }

  wait(1s)
  expect tab.is_visible("Ride on")
}

test "she can ride on with the pedal's finger still down, which then doesn't pedal" {
  tab = start_on_phone("Dairy Lane")
  tab.finger_down("Pedal", 20.0, 20.0)
  tap_with_second_finger(tab, "Pause")
  expect tab.is_visible("Ride on")
  tap_with_second_finger(tab, "Ride on")
  expect not tab.is_visible("Ride on") and tab.count(css(".held")) == 0
  tab.finger_up()
  tab.finger_down("Pedal", 20.0, 20.0)
  expect text_of(tab, ".held") == "Pedal"

  tab.finger_down(css(".riding"), 200.0, 400.0, finger: 2)
  tab.finger_move("Pause", 20.0, 20.0, finger: 2)
  tab.finger_up(finger: 2)
  expect not tab.is_visible("Ride on")
}
