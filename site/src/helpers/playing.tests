// Helpers for the tests that play the game in a tab.
import json
import test_tabs { BrowserTab, becomes_true, css, open_blank_tab, wait }
import ../rules/book { Book }
import ./plans { Hand, Stroke, two_breaks }

// Four frames a second is the fewest at which the ride keeps time.
pub fn open_game(has_touch: Bool = false) -> BrowserTab {
  tab = open_blank_tab()
  if has_touch { tab.add_touch_screen() }
  tab.visit("/")
  tab.set_frame_rate(4)
  tab
}

// A small window is quicker to draw, so a test that rides for long shrinks it.
pub fn shrink(tab: BrowserTab) { tab.resize(400, 300) }

// This is a little slower, but a ride fits it, which matters to a test that uses the pads or the
// map.
pub fn shrink_but_fit(tab: BrowserTab) { tab.resize(600, 400) }

pub fn start_ride(road: Str = "Dairy Lane", has_touch: Bool = false) -> BrowserTab {
  tab = open_game(has_touch: has_touch)
  tab.click("Ride {road}")
  wait(500ms)
  tab
}

// Opens the order book, in a browser that has saved this one if it's given.
pub fn open_book(saved: Book? = none, has_touch: Bool = false) -> BrowserTab {
  tab = open_game(has_touch: has_touch)
  if saved is some(book) { tab.store(:local, "book", json.encode(book)) }
  tab.click("Open the order book")
  tab
}

pub fn take_order(tab: BrowserTab, day: Str) {
  tab.click("Ride {day}’s order")
  wait(500ms)
}

pub fn start_order(day: Str, has_touch: Bool = false) -> BrowserTab {
  tab = open_book(has_touch: has_touch)
  take_order(tab, day)
  tab
}

pub fn text_of(tab: BrowserTab, selector: Str) -> Text { tab.texts(css(selector)).join(" | ") }

// What a screen reader says of a control after its name.
pub fn description_of(tab: BrowserTab, target: Str) -> Text {
  ids = tab.attribute(target, "aria-describedby") else return ""
  ids.words().list().flat_map(id => tab.texts(css("#{id}"))).join(" ")
}

// The color of a canvas, at fractions of the way across and down it.
pub fn color_in(tab: BrowserTab, selector: Str, across: F64, down: F64) -> Text {
  box = tab.bounding_box(css(selector))
  color = tab.color_at(css(selector), box.width * across, box.height * down)
  "#{color.r.hex(2)}{color.g.hex(2)}{color.b.hex(2)}"
}

// The row of the map that has her marker, counting from the top, on a road of this length.
pub fn row_of_marker(tab: BrowserTab, length: F64 = 270.0) -> Int? {
  to_go = text_of(tab, ".meters").words().list()[0].to_float() else panic("no distance is shown")
  across = 1.002 - to_go / length
  [0.17, 0.5, 0.83].find_where(down => color_in(tab, ".route", across, down) == "#b8382e")
}

// Holds these keys all the way, and then shows the stall in a window of the usual size.
pub fn hold_to_market(tab: BrowserTab, keys: [Str]) {
  shrink(tab)
  for key in keys { tab.key_down(key) }
  expect becomes_true(100s, () => tab.count(css(".market")) == 1)
  tab.resize(1280, 800)
  wait(500ms)
}

pub fn ride_again(tab: BrowserTab, keys: [Str]) {
  tab.key_up("space")
  tab.click("Ride again")
  wait(500ms)
  hold_to_market(tab, keys)
}

pub fn strike(tab: BrowserTab, stroke: Stroke) {
  match stroke {
    :press(key) => tab.key_down(key)
    :release(key) => tab.key_up(key)
  }
}

// Rides Oak Hollow with a finger on the pedal, for the 44 seconds in which two eggs break.
pub fn play_two_breaks(tab: BrowserTab, after_each_second: fn(Int)) {
  shrink_but_fit(tab)
  tab.finger_down("Pedal", 20.0, 20.0)
  var hand = Hand {}
  for second, controls in two_breaks.steps() {
    while hand.reach_for(controls) is some(stroke) { strike(tab, stroke) }
    wait(1s)
    after_each_second(second + 1)
  }
}

// This returns within a frame of the break.
pub fn wait_for_break(tab: BrowserTab) {
  eggs = text_of(tab, ".basket h2")
  for _ in 0..60 {
    wait(250ms)
    if text_of(tab, ".basket h2") != eggs { return }
  }

  panic("no egg broke")
}

// The first roots of Oak Hollow are soon reached, and break an egg.
pub fn break_in_the_wood(tab: BrowserTab) {
  tab.key_down("space")
  wait_for_break(tab)
  tab.key_up("space")
}

pub fn tap_with_second_finger(tab: BrowserTab, button: Str) {
  tab.finger_down(button, 20.0, 20.0, finger: 2)
  tab.finger_up(finger: 2)
}
