import test_tabs { becomes_true, css, wait }
import ../playing { start_ride, text_of }
import ../rules/bicycle { Controls }
import ../rules/riders { skillful }
import ../rules/road { Road }

const lean_back = "Too hard! Lean back ← over big bumps to spare the eggs."
const steer_around = "Too hard, even leaning back! Steer ↑ ↓ around the biggest bumps."

test "a good ride hears each piece of advice once, in order" {
  var ride = Ride(Road(:lane)), heard = List<Text>()
  while not ride.has_arrived() {
    opening = advice_for(ride).words().list()[..2].join(" ")
    if heard.last() != opening { heard.push(opening) }
    ride.tick(skillful(ride))
  }

  expect heard == [
    "Hold the", "Smooth road", "It’s sloshing!", "It’s thickening.", "It has", "Butter! Hold",
    "That’s a",
  ]
}

test "a rider who takes the advice about a broken egg breaks no more" with test_tabs {
  tab = start_ride(road: "Oak Hollow")
  tab.resize(400, 300)
  tab.key_down("space")
  expect becomes_true(15s, () => tab.has_text(css(".coach"), "Too hard! Lean back"))
  tab.key_down("left")
  wait(8s)
  expect text_of(tab, ".basket h2") == "5 eggs"
  expect not tab.has_text(css(".coach"), "Too hard!")
}

test "a rider who was leaning back is told to steer, even once she has sat up" with test_tabs {
  set_time_limit(120s)
  tab = start_ride(road: "Mill Boardwalk")
  tab.resize(400, 300)
  for key in ["up", "space", "left"] { tab.key_down(key) }
  expect becomes_true(60s, () => text_of(tab, ".basket h2") == "5 eggs")
  expect text_of(tab, ".coach") == steer_around
  tab.key_up("left")
  wait(500ms)
  expect text_of(tab, ".coach") == steer_around
}

test "a rider who was upright is told to lean back, even once she has" with test_tabs {
  tab = start_ride(road: "Oak Hollow")
  tab.resize(400, 300)
  tab.key_down("space")
  expect becomes_true(15s, () => text_of(tab, ".basket h2") == "5 eggs")
  tab.key_down("left")
  wait(500ms)
  expect text_of(tab, ".coach") == lean_back
}

// Checks the advice in the ten meters after each break, and returns how she leaned at each.
fn ride_with_coach(road: Road, choose: fn(Int) -> Controls) -> List<F64> {
  var ride = Ride(road), leans = List<F64>(), broke_at = 0.0
  while not ride.has_arrived() {
    eggs = ride.eggs.whole
    ride.tick(Controls { ..choose(ride.ticks), is_pedaling: true })
    if ride.eggs.whole < eggs {
      leans.push(ride.bicycle.lean)
      broke_at = ride.bicycle.distance
    }

    lean = leans.last() else continue
    if ride.bicycle.distance > broke_at + 10.0 { continue }
    if ride.eggs.whole == 0 {
      expect advice_for(ride).starts_with("That was the last egg.")
    } else {
      expect advice_for(ride) == (if lean < -0.5 { steer_around } else { lean_back })
    }
  }

  leans
}

test "however she rides, the advice fits her lean as the latest egg broke" (
  road: Road,
  moves: List<Controls>,
) {
  _ = ride_with_coach(road, tick => moves.get(tick / 40 % (moves.size + 1)) else Controls {})
}

test "the advice changes halfway into leaning back" {
  // Leaning back in every other tick keeps her just one side of halfway or the other.
  leans = [0, 1].flat_map(beat => ride_with_coach(Road(:lane), tick => {
    Controls { lean: if tick % 2 == beat { :back } else { :upright }, track: 2 }
  }))

  expect leans.any(lean => -0.52 < lean < -0.5) and leans.any(lean => -0.5 < lean < -0.48)
}

test "the last egg has its own line, even if she was leaning back" {
  leans = ride_with_coach(Road(:boardwalk), tick => {
    Controls { lean: if tick < 1700 { :forward } else { :back }, track: 0 }
  })

  expect leans.size == 6 and leans[5] < -0.5
}
