import test_tabs { becomes_true, css, wait }
import ../playing { start_ride, text_of }
import ../rules/riders { skillful }

const lean_back = "Too hard! Lean back ← over big bumps to spare the eggs."
const steer_around = "Too hard, even leaning back! Steer ↑ ↓ around the biggest bumps."

test "a good ride hears each piece of advice once, in order" {
  var ride = Ride(:lane), heard = List<Text>()
  while not ride.has_arrived() {
    opening = advice_for(ride).words().list()[..2].join(" ")
    if heard.last() != opening { heard.push(opening) }
    ride.tick(skillful(ride))
  }

  expect heard == [
    "Hold the", "Smooth road", "It’s sloshing!", "It’s thickening.", "It has", "Butter! Hold",
    "That’s a",
  ]
}

test "a rider who takes the advice about a broken egg breaks no more" with test_tabs {
  tab = start_ride(road: "Oak Hollow")
  tab.resize(400, 300)
  tab.key_down("space")
  expect becomes_true(15s, () => tab.has_text(css(".coach"), "Too hard! Lean back"))
  tab.key_down("left")
  wait(8s)
  expect text_of(tab, ".basket h2") == "5 eggs"
  expect not tab.has_text(css(".coach"), "Too hard!")
}

test "a rider who was leaning back is told to steer, even once she has sat up" with test_tabs {
  set_time_limit(120s)
  tab = start_ride(road: "Mill Boardwalk")
  tab.resize(400, 300)
  for key in ["up", "space", "left"] { tab.key_down(key) }
  expect becomes_true(60s, () => text_of(tab, ".basket h2") == "5 eggs")
  expect text_of(tab, ".coach") == steer_around
  tab.key_up("left")
  wait(500ms)
  expect text_of(tab, ".coach") == steer_around
}

test "a rider who was upright is told to lean back, even once she has" with test_tabs {
  tab = start_ride(road: "Oak Hollow")
  tab.resize(400, 300)
  tab.key_down("space")
  expect becomes_true(15s, () => text_of(tab, ".basket h2") == "5 eggs")
  tab.key_down("left")
  wait(500ms)
  expect text_of(tab, ".coach") == lean_back
}
