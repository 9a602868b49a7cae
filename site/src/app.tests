import test_tabs { BrowserTab, TestColor, css, open_tab, wait }
import ./helpers/playing {
  description_of, hold_to_market, open_book, open_game, shrink_but_fit, start_ride,
}
import ./helpers/windows { layout_in, unlike_windows }

with test_tabs

test "the lane runs between a blue sky and a green verge" {
  tab = open_tab("/")
  wait(100ms)
  sky = tab.color_at(css(".scene"), 5.0, 5.0)
  expect sky.b > sky.g > sky.r
  expect tab.color_at(css(".scene"), 600.0, 652.0) == TestColor { r: 130, g: 178, b: 88, a: 255 }
}

test "the rider starts with half a jar of white cream" {
  tab = open_tab("/")
  wait(100ms)
  expect tab.color_at(css(".scene"), 234.0, 462.0) == TestColor { r: 255, g: 255, b: 255, a: 255 }
  expect tab.color_at(css(".scene"), 234.0, 428.0) == TestColor { r: 143, g: 188, b: 203, a: 255 }
}

test "each track is drawn with the surface that the map gives it" {
  tab = start_ride(road: "Oak Hollow")
  tab.key_down("space")
  wait(5s)

  // About 18 m along, the middle track has orange planks, and the near one has gray cobbles.
  row = List.filled_by(10, step => 450.0 + 9.0 * F64(step))
  middle = row.map(x => tab.color_at(css(".scene"), x, 556.0))
  near = row.map(x => tab.color_at(css(".scene"), x, 612.0))
  expect middle.count(color => color.r - color.b > 100) > 5
  expect near.all(color => color.r - color.b < 10)
}

// `names` has to list all the buttons whose label takes the place of what's in them.
fn expect_words_are_heard(tab: BrowserTab, names: [Str]) {
  expect tab.count(css("button[aria-label]")) == names.size
  for name in names {
    heard = "{name} {description_of(tab, name)}"
    for word in tab.texts(name).join(" ").words() { expect heard.contains(word) }
  }
}

test "no road's label hides its words from a screen reader" {
  tab = open_tab("/")
  tab.store(:local, "bests", `{"wood": {"pence": 700, "rosettes": ["eggs"]}}`)
  expect_words_are_heard(tab, ["Ride Dairy Lane", "Ride Mill Boardwalk", "Ride Oak Hollow"])
}

test "no label in a ride hides its button's words from a screen reader" {
  pads = ["Lean back", "Steer up", "Steer down", "Lean forward", "Pedal"]
  expect_words_are_heard(start_ride(), ["Turn the sound off", "Pause"] + pads)
}

test "clicking and typing at random breaks nothing" {
  set_time_limit(180s)
  tab = open_tab("/")
  shrink_but_fit(tab)
  tab.set_frame_rate(2)
  tab.run_random_steps(40)
}

test "no screen's layout depends on the size that its window had before" {
  set_time_limit(300s)
  tab = match each(0..4) {
    0 => open_game()
    1 => open_book()
    2 => start_ride()
    else => {
      riding = start_ride(road: "Oak Hollow")
      hold_to_market(riding, ["space", "right"])
      riding
    }
  }

  for (width, height) in unlike_windows {
    first = layout_in(tab, width, height)
    for (other_width, other_height) in unlike_windows {
      _ = layout_in(tab, other_width, other_height)
      expect layout_in(tab, width, height) == first
    }
  }
}
