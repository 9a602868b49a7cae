import test_tabs { BrowserTab, becomes_true, css, role, wait }
import ../helpers/playing {
  break_in_the_wood, hold_to_market, play_two_breaks, row_of_marker, shrink, shrink_but_fit,
  start_order, start_ride, tap_with_second_finger, text_of, wait_for_break,
}
import ../helpers/sightlines { expect_nothing_is_covered, expect_second_try_is_above_the_road }
import ../helpers/windows { common_windows, every_window }

with test_tabs

const button = role(:button, "Second try")

fn is_on_offer(tab: BrowserTab) -> Bool { tab.count(css("button.second-try")) == 1 }

fn readings(tab: BrowserTab) -> Text { text_of(tab, ".basket h2, .progress span") }

fn expect_b_does_nothing(tab: BrowserTab) {
  before = tab.screen()
  tab.press("b")
  expect tab.screen() == before
}

fn shift_weight(tab: BrowserTab, from: Str, to: Str) {
  tab.key_up(from)
  tab.key_down(to)
}

// She leans back down Mill Boardwalk, but for a sprint from 150 m until an egg breaks.
fn break_on_boardwalk() -> BrowserTab {
  tab = start_ride(road: "Mill Boardwalk")
  shrink(tab)
  for key in ["space", "left"] { tab.key_down(key) }
  wait(49750ms)
  expect text_of(tab, ".jar p, .meters") == "250 of 250 g | 75 m to market" and not is_on_offer(tab)
  expect_b_does_nothing(tab)
  shift_weight(tab, "left", "right")
  wait_for_break(tab)
  expect readings(tab) == "5 eggs | 69 m to market | Bell in 9 s" and tab.is_visible(button)
  shift_weight(tab, "right", "left")
  tab
}

test "B takes her back with her egg and without her seconds, and the delivery counts" {
  set_time_limit(120s)
  tab = break_on_boardwalk()
  wait(1s)
  tab.press("b")
  expect readings(tab) == "6 eggs | 77 m to market | Bell in 8 s" and not is_on_offer(tab)
  expect text_of(tab, ".held") == "Lean back | Pedal hold Space"
  wait(1250ms)
  expect text_of(tab, ".riding [role=alert]") == "Taken back!"
  wait(500ms)
  expect not tab.is_visible("Taken back!")

  // The last roots can break an egg even as she leans back, so she steers around them.
  expect becomes_true(20s, () => text_of(tab, ".meters") is "35 m to market" | "34 m to market")
  hold_to_market(tab, ["up"])
  expect text_of(tab, ".receipt dt")
    == "Butter, 250 g at 2p | 6 eggs at 40p | No tip after the bell | Total"
  expect text_of(tab, "dd.total, .won") == "£7.40 | A full pat of butter | Every egg whole"
  expect text_of(tab, ".record, .breaks")
    == "That’s your best on this road. | No jolt passed the limit."
}

test "another break brings no button, until she starts again" {
  set_time_limit(120s)
  tab = break_on_boardwalk()
  wait(1s)
  tab.press("b")
  shift_weight(tab, "left", "right")
  wait_for_break(tab)
  expect not is_on_offer(tab)
  expect_b_does_nothing(tab)

  tab.press("r")
  for key in ["space", "right"] {
    tab.key_up(key)
    tab.key_down(key)
  }

  wait_for_break(tab)
  expect tab.is_visible(button)
}

// The egg broke in the latest frame, so the offer has over two and three quarter seconds left.
test "the offer ends after three seconds of riding, and a pause keeps it waiting" {
  set_time_limit(120s)
  tab = break_on_boardwalk()
  wait(1s)
  if each(false, true) {
    tab.press("p")
    wait(10s)
    expect_b_does_nothing(tab)
    expect tab.has_text(css("dialog li"), "Second try with B or its button, within 3 s")
    tab.click("Ride on")
  }

  wait(1750ms)
  expect tab.is_visible(button)
  wait(250ms)
  expect not is_on_offer(tab) and text_of(tab, ".basket h2") == "5 eggs"
  expect_b_does_nothing(tab)
}

test "a second finger takes her back to before the latest break, onto the track that she had" {
  set_time_limit(120s)
  tab = start_ride(road: "Oak Hollow")
  play_two_breaks(tab, _ => {})
  expect readings(tab) == "4 eggs | 12 m to market | Bell in 16 s"
  expect row_of_marker(tab, length: 180.0) == 2
  tap_with_second_finger(tab, button)
  expect readings(tab) == "5 eggs | 26 m to market | Bell in 16 s"
  expect text_of(tab, ".held") == "Pedal hold Space"

  tab.key_down("left")
  wait(1s)
  expect row_of_marker(tab, length: 180.0) == 0
  hold_to_market(tab, [])
  expect text_of(tab, ".breaks") == "An egg broke at 152 m."
}

test "a click takes it too" {
  set_time_limit(120s)
  tab = start_ride(road: "Oak Hollow")
  shrink_but_fit(tab)
  break_in_the_wood(tab)
  tab.click(button)
  expect text_of(tab, ".basket h2") == "6 eggs" and not is_on_offer(tab)

  // The keys are still heard, though the button has gone with the focus.
  tab.key_down("left")
  expect text_of(tab, ".held") == "Lean back"
}

fn expect_it_covers_nothing(tab: BrowserTab) {
  for (width, height) in common_windows + every_window() {
    tab.resize(width, height)
    expect tab.bounding_box(css(".second-try")).height >= 44.0
    expect_nothing_is_covered(tab, width, height)
    expect_second_try_is_above_the_road(tab, width, height)
  }
}

test "neither the button nor the notice covers the road ahead or anything else, on any screen" {
  set_time_limit(300s)
  tab = if each(false, true) { start_order("Saturday") } else { start_ride(road: "Oak Hollow") }
  break_in_the_wood(tab)
  expect_it_covers_nothing(tab)
  tab.press("b")
  expect_it_covers_nothing(tab)
}

test "the button and Pause each have their place in each layout" {
  tab = start_order("Saturday")
  break_in_the_wood(tab)
  for (width, height, corners) in [
    (320, 454, [(102.0, 196.0), (268.0, 196.0)]),
    (390, 664, [(8.0, 180.0), (338.0, 180.0)]),
    (480, 320, [(8.0, 92.0), (244.0, 8.0)]),
    (800, 1000, [(299.0, 280.0), (740.0, 264.0)]),
    (1024, 540, [(438.0, 72.0), (516.0, 16.0)]),
    (1280, 800, [(539.0, 280.0), (644.0, 16.0)]),
  ] {
    tab.resize(width, height)
    boxes = [tab.bounding_box(button), tab.bounding_box("Pause")]
    expect boxes.map(box => (box.x.round(), box.y.round())) == corners
  }
}
