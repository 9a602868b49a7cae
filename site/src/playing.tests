// Helpers for the tests that play the game in a tab.
import json
import test_tabs { BrowserTab, becomes_true, css, open_tab, wait }
import ./rules/book { Book }

// Four frames a second is the fewest at which the ride keeps time.
pub fn start_ride(road: Str = "Dairy Lane") -> BrowserTab {
  tab = open_tab("/")
  tab.set_frame_rate(4)
  tab.click("Ride {road}")
  wait(500ms)
  tab
}

// Opens the order book, in a browser that has saved this one if it's given.
pub fn open_book(saved: Book? = none) -> BrowserTab {
  tab = open_tab("/")
  tab.set_frame_rate(4)
  if saved is some(book) { tab.store(:local, "book", json.encode(book)) }
  tab.click("Open the order book")
  tab
}

pub fn take_order(tab: BrowserTab, day: Str) {
  tab.click("Ride {day}’s order")
  wait(500ms)
}

pub fn start_order(day: Str) -> BrowserTab {
  tab = open_book()
  take_order(tab, day)
  tab
}

pub fn text_of(tab: BrowserTab, selector: Str) -> Text { tab.texts(css(selector)).join(" | ") }

// What a screen reader says of a control after its name.
pub fn description_of(tab: BrowserTab, target: Str) -> Text {
  ids = tab.attribute(target, "aria-describedby") else return ""
  ids.words().list().flat_map(id => tab.texts(css("#{id}"))).join(" ")
}

// The color of a canvas, at fractions of the way across and down it.
pub fn color_in(tab: BrowserTab, selector: Str, across: F64, down: F64) -> Text {
  box = tab.bounding_box(css(selector))
  color = tab.color_at(css(selector), box.width * across, box.height * down)
  "#{color.r.hex(2)}{color.g.hex(2)}{color.b.hex(2)}"
}

// The row of the map that has her marker, counting from the top, on a road of this length.
pub fn row_of_marker(tab: BrowserTab, length: F64 = 270.0) -> Int? {
  to_go = text_of(tab, ".meters").words().list()[0].to_float() else panic("no distance is shown")
  across = 1.002 - to_go / length
  [0.17, 0.5, 0.83].find_where(down => color_in(tab, ".route", across, down) == "#b8382e")
}

// Holds these keys all the way. The window is small meanwhile, since that's quicker to draw.
pub fn hold_to_market(tab: BrowserTab, keys: [Str]) {
  tab.resize(400, 300)
  for key in keys { tab.key_down(key) }
  expect becomes_true(100s, () => tab.count(css(".market")) == 1)
  tab.resize(1280, 800)
  wait(500ms)
}
