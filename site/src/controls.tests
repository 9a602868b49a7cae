import test_tabs { BrowserTab, css, wait }
import ./helpers/playing { color_in, row_of_marker, shrink, shrink_but_fit, start_ride, text_of }

with test_tabs

test "each key holds the pad that it stands for, and so does a finger" {
  set_time_limit(120s)
  tab = start_ride()
  keys = [
    ("space", "Pedal"), ("up", "Steer up"), ("w", "Steer up"), ("down", "Steer down"),
    ("s", "Steer down"), ("left", "Lean back"), ("a", "Lean back"), ("right", "Lean forward"),
    ("d", "Lean forward"),
  ]

  for (key, pad) in keys {
    tab.key_down(key)
    expect tab.name_of(css(".held")) == pad
    tab.key_up(key)
    tab.finger_down(pad, 20.0, 20.0)
    expect tab.name_of(css(".held")) == pad
    tab.finger_up()
  }
}

test "W and ↑ steer up the screen, and S and ↓ steer down it, as far as the verge" {
  (up, down) = each(("w", "s"), ("up", "down"))
  tab = start_ride()
  shrink_but_fit(tab)
  tab.key_down("space")
  for (key, row) in [(up, 0), (up, 0), (down, 1), (down, 2), (down, 2), (up, 1)] {
    tab.press(key)
    wait(750ms)
    expect row_of_marker(tab) == row
  }
}

// The tracks that have an arrowhead just ahead of her, in a window of the usual size.
fn marked_tracks(tab: BrowserTab) -> List<Int> {
  [0, 1, 2].filter(track => color_in(tab, ".scene", 0.38, [0.634, 0.7, 0.766][track]) == "#b8382e")
}

test "a track that's picked at the start is marked, and she makes for it once she rolls" {
  tab = start_ride()
  expect marked_tracks(tab) == []
  tab.press("up")
  wait(2s)
  expect row_of_marker(tab) == 1 and marked_tracks(tab) == [0]
  expect text_of(tab, ".progress span") == "270 m to market | Bell in 60 s"

  tab.key_down("space")
  wait(250ms)
  expect marked_tracks(tab) == []
  wait(1750ms)
  expect text_of(tab, ".meters") == "266 m to market"
  expect row_of_marker(tab) == 0 and marked_tracks(tab) == []
}

test "wherever she stops, the mark follows the keys, unless she's on that track already" {
  set_time_limit(120s)
  tab = start_ride(road: "Oak Hollow")
  tab.press("up")
  tab.key_down("space")
  wait(2s)
  tab.key_up("space")
  wait(4s)
  expect marked_tracks(tab) == []
  for (key, marked) in [("down", 1), ("down", 2), ("up", 1), ("up", 0)] {
    tab.press(key)
    wait(250ms)
    expect marked_tracks(tab) == [1, 2].filter(track => track == marked)
    expect row_of_marker(tab, length: 180.0) == 0
  }
}

test "the mark lasts through a pause, and is left behind with its ride" {
  tab = start_ride()
  tab.press("down")
  tab.press("p")
  wait(250ms)
  expect marked_tracks(tab) == [2]
  tab.click(each("Start again", "Choose a road"))
  wait(250ms)
  expect marked_tracks(tab) == []
}

test "a key that's held through a pause steers only once" {
  (back, key) = each(("down", "up"), ("w", "s"))
  tab = start_ride()
  shrink_but_fit(tab)
  tab.press(back)
  tab.key_down(key)
  tab.click("Pause")
  tab.click("Ride on")
  tab.key_repeat(key)
  tab.key_down("space")
  wait(1s)
  expect row_of_marker(tab) == 1
}

test "the browser's own shortcuts don't steer" {
  tab = start_ride()
  for shortcut in ["ctrl+s", "meta+s", "alt+down"] { tab.press(shortcut) }
  tab.key_down("space")
  wait(750ms)
  expect row_of_marker(tab) == 1
}

test "the clock waits for the first push of the pedals" {
  tab = start_ride()
  wait(3s)
  expect text_of(tab, ".progress span") == "270 m to market | Bell in 60 s"
  tab.key_down("space")
  wait(3250ms)

  // From rest she has 3.1 m/s² against a drag of 0.6 a second, which comes to 9.4 m, less a bit of
  // hill.
  expect text_of(tab, ".progress span") == "261 m to market | Bell in 57 s"
}

test "a ride keeps the same pace on a faster screen" {
  set_time_limit(120s)
  tab = start_ride()
  shrink(tab)
  tab.set_frame_rate(60)
  wait(250ms)
  tab.key_down("space")
  wait(3250ms)
  expect text_of(tab, ".progress span") == "261 m to market | Bell in 57 s"
}

test "the clock counts down to the bell" {
  set_time_limit(120s)
  tab = start_ride()
  shrink(tab)
  tab.key_down("space")
  wait(500ms)
  tab.key_up("space")
  wait(59s)
  expect text_of(tab, "[role=timer]") == "Bell in 1 s"
  wait(1s)
  expect text_of(tab, "[role=timer]") == "The bell has rung"
}

test "she stops when the pedal is let go, and the clock doesn't" {
  tab = start_ride()
  tab.key_down("space")
  wait(2250ms)
  tab.key_up("space")
  wait(4s)
  stopped_at = text_of(tab, ".meters")
  wait(2s)
  expect text_of(tab, ".progress span") == "{stopped_at} | Bell in 52 s"
}

test "a move is held until the last of its keys is let go" {
  tab = start_ride()
  tab.key_down("left")
  tab.key_down("a")
  tab.key_up("left")
  expect text_of(tab, ".held") == "Lean back"
  tab.key_up("a")
  expect tab.count(css(".held")) == 0
}

test "two fingers hold two pads, even if one slides off, until the touch is interrupted" {
  tab = start_ride()
  tab.finger_down("Pedal", 20.0, 20.0)
  tab.finger_down("Lean forward", 20.0, 20.0, finger: 2)
  tab.finger_move("Pedal", -200.0, -200.0)
  expect tab.count(css(".held")) == 2
  tab.finger_up()
  expect text_of(tab, ".held") == "Lean forward"
  tab.cancel_touch()
  expect tab.count(css(".held")) == 0
}

test "a mouse that's let go away from the pedal lets go of it" {
  tab = start_ride()
  tab.point_at("Pedal", 20.0, 20.0)
  tab.pointer_down()
  tab.point_at("Pedal", -200.0, -200.0)
  expect tab.count(css(".held")) == 1
  tab.pointer_up()
  expect tab.count(css(".held")) == 0
}

test "the four pads make a cross, as the arrow keys do" {
  tab = start_ride()
  pads = ["Lean back", "Steer up", "Steer down", "Lean forward"].map(pad => tab.bounding_box(pad))
  expect tab.bounding_boxes(css(".cross .pad")) == pads
  [back, up, down, forward] = pads else panic("four pads")
  expect back.x < up.x < forward.x
  expect up.x == down.x and up.y < down.y
}
