// Taps on the buttons of a ride, the pause and the stall, on a phone.
import test_tabs { BrowserTab, becomes_true, css, role, wait }
import ./helpers/playing {
  break_in_the_wood, hold_to_market, shrink, shrink_but_fit, start_order, start_ride,
  tap_with_second_finger, text_of,
}

with test_tabs

fn start_on_phone(road: Str) -> BrowserTab {
  tab = start_ride(road: road, has_touch: true)
  tab.resize(390, 664)
  tab
}

type Grip = no_pad | one_pad | two_pads | on_the_scenery | leaving_the_pedal

// Where fingers rest all through a test's taps.
fn resting_places(grip: Grip) -> List<Text> {
  match grip {
    :no_pad | :leaving_the_pedal => []
    :one_pad => ["Pedal"]
    :two_pads => ["Pedal", "Lean back"]
    :on_the_scenery => [css(".clearing")]
  }
}

fn tap_with(tab: BrowserTab, grip: Grip, button: Str) {
  if grip == :leaving_the_pedal { tab.finger_down("Pedal", 20.0, 20.0, finger: 2) }
  tab.finger_down(role(:button, button), 20.0, 20.0)
  if grip == :leaving_the_pedal { tab.finger_up(finger: 2) }
  tab.finger_up()
}

// A laptop's screen can be touched too, though it tells the page that it has a mouse.
test "a ride's buttons take one tap after another, each just once, with any grip on the pads" {
  set_time_limit(300s)
  (is_phone, grip) = (each(true, false), each(Grip.all))
  tab = if is_phone { start_on_phone("Oak Hollow") } else { start_ride(road: "Oak Hollow") }
  if not is_phone { shrink_but_fit(tab) }
  expect tab.count(css("button:not(.pad)")) == 2
  break_in_the_wood(tab)
  for index, place in resting_places(grip) { tab.finger_down(place, 20.0, 20.0, finger: index + 2) }

  tap_with(tab, grip, "Second try")
  expect text_of(tab, ".basket h2") == "6 eggs" and tab.count(css("button.second-try")) == 0

  // The keys are still heard, though the button has gone.
  tab.key_down("right")
  expect tab.count(css(".lean_forward.held")) == 1
  expect tab.count(css(".held"))
    == 1 + resting_places(grip).count(place => place != css(".clearing"))

  for (button, outcome) in [
    ("Turn the sound off", "Turn the sound on"),
    ("Turn the sound on", "Turn the sound off"),
    ("Pause", "Ride on"),
  ] {
    tap_with(tab, grip, button)
    expect tab.is_visible(outcome)
  }

  // Neither that tap nor the fingers that were resting press anything more.
  for index, _ in resting_places(grip) { tab.finger_up(finger: index + 2) }
  wait(1s)
  expect tab.is_visible("Ride on") and tab.count(css("[aria-label='Turn the sound off']")) == 1
}

test "she can ride on with the pedal's finger still down, which then doesn't pedal" {
  tab = start_on_phone("Dairy Lane")
  tab.finger_down("Pedal", 20.0, 20.0)
  tap_with_second_finger(tab, "Pause")
  expect tab.is_visible("Ride on")
  tap_with_second_finger(tab, "Ride on")
  expect not tab.is_visible("Ride on") and tab.count(css(".held")) == 0
  tab.finger_up()
  tab.finger_down("Pedal", 20.0, 20.0)
  expect text_of(tab, ".held") == "Pedal"

  tab.finger_down(css(".riding"), 200.0, 400.0, finger: 2)
  tab.finger_move("Pause", 20.0, 20.0, finger: 2)
  tab.finger_up(finger: 2)
  expect not tab.is_visible("Ride on")
}

// `ground` is a part of the button's screen where another finger can rest.
table Target  | label: Str           | ground: Str {
  sound       | "Turn the sound off" | ".jar"
  pause       | "Pause"              | ".jar"
  second_try  | "Second try"         | ".jar"
  ride_on     | "Ride on"            | "dialog h2"
  start_again | "Start again"        | "dialog h2"
  leave_pause | "Choose a road"      | "dialog h2"
  ride_again  | "Ride again"         | ".stall"
  leave_stall | "Choose a road"      | ".stall"
}

fn ride_until_it_shows(target: Target) -> BrowserTab {
  tab = start_on_phone("Oak Hollow")
  tab.key_down("space")
  wait(2s)
  match target {
    :sound | :pause => {}
    :second_try => expect becomes_true(15s, () => tab.count(css(".second-try")) == 1)
    :ride_on | :start_again | :leave_pause => tab.press("p")
    :ride_again | :leave_stall => {
      hold_to_market(tab, ["right"])
      tab.resize(390, 664)
      wait(1s)
    }
  }

  tab
}

// This tells each button's doing from any other's, and from a second press.
fn state_of(tab: BrowserTab) -> Text {
  if tab.count(css(".choosing")) == 1 { return "choosing" }
  if tab.count(css(".market")) == 1 { return "at the stall" }
  if tab.count(css("dialog")) == 1 { return "paused" }
  if tab.is_visible("Turn the sound on") { return "muted" }
  if tab.is_visible("Taken back!") { return "taken back" }
  if text_of(tab, ".meters") == "180 m to market" { "at the start" } else { "riding" }
}

table state_after(target: Target) -> Str {
  :sound                       => "muted"
  :pause                       => "paused"
  :second_try                  => "taken back"
  :ride_on                     => "riding"
  :start_again or :ride_again  => "at the start"
  :leave_pause or :leave_stall => "choosing"
}

type OtherFinger = absent | resting | lifting | landing | dragging

test "every button takes a tap just once, whatever another finger does" {
  set_time_limit(300s)
  (target, other) = (each(Target.all), each(OtherFinger.all))
  tab = ride_until_it_shows(target)
  (button, ground) = (role(:button, target.label), css(target.ground))
  if other is :resting | :lifting | :dragging { tab.finger_down(ground, 20.0, 20.0, finger: 2) }
  if other == :dragging { tab.finger_move(ground, 20.0, -5.0, finger: 2) }
  tab.finger_down(button, 20.0, 20.0)
  if other == :lifting { tab.finger_up(finger: 2) }
  if other == :landing { tab.finger_down(ground, 20.0, 20.0, finger: 2) }

  // A real finger never keeps quite still.
  tab.finger_move(button, 23.0, 22.0)
  tab.finger_up()
  expect state_of(tab) == state_after(target)
  if other is :resting | :landing | :dragging { tab.finger_up(finger: 2) }
  expect state_of(tab) == state_after(target)
}

test "no button is pressed by a finger that slides onto it or well off it, or is interrupted" {
  set_time_limit(300s)
  target = each(Target.all)
  tab = ride_until_it_shows(target)
  (button, ground) = (role(:button, target.label), css(target.ground))
  (before, box) = (state_of(tab), tab.bounding_box(button))

  // For most of them, this is on the next button.
  aside = if box.x > 100.0 { -30.0 } else { box.width + 30.0 }
  for has_company in [false, true] {
    if has_company { tab.finger_down(ground, 40.0, 20.0, finger: 2) }
    for path in [[(aside, 20.0)][..], [(20.0, -40.0)], [(aside, 20.0), (20.0, 20.0)]] {
      tab.finger_down(button, 20.0, 20.0)
      for (x, y) in path { tab.finger_move(button, x, y) }
      tab.finger_up()
      expect state_of(tab) == before
    }

    // This comes last, since with company it's a pinch, which zooms the page.
    tab.finger_down(ground, 20.0, 20.0)
    tab.finger_move(button, 20.0, 20.0)
    tab.finger_up()
    expect state_of(tab) == before
  }

  tab.finger_up(finger: 2)
  tab.finger_down(button, 20.0, 20.0)
  tab.cancel_touch()
  expect state_of(tab) == before
}

// A finger holds the pedal down Oak Hollow, and stays down. This returns just as she arrives.
fn arrive_by_pedal() -> BrowserTab {
  tab = start_on_phone("Oak Hollow")
  tab.finger_down("Pedal", 20.0, 20.0)
  shrink(tab)
  wait(39s)
  tab.resize(390, 664)
  while tab.count(css(".market")) == 0 { wait(10ms) }
  expect text_of(tab, ".journey, dd.total") == "Oak Hollow in 40 seconds | £4.98"
  tab
}

test "a late tap for a pad doesn't throw the results away, and a tap at 1.5 s rides again" {
  set_time_limit(120s)
  tab = arrive_by_pedal()
  if each(true, false) { tab.finger_up() }
  wait(200ms)
  tap_with_second_finger(tab, "Ride again")
  expect state_of(tab) == "at the stall"
  wait(600ms)
  tap_with_second_finger(tab, "Choose a road")
  expect state_of(tab) == "at the stall"
  wait(100ms)
  tab.finger_down("Ride again", 20.0, 20.0, finger: 2)
  wait(300ms)
  tab.finger_up(finger: 2)
  expect state_of(tab) == "at the stall"
  wait(300ms)
  tap_with_second_finger(tab, "Ride again")
  expect state_of(tab) == "at the start"
}

test "the mouse, the keys and a screen reader work at the stall at once, and the best is kept" {
  set_time_limit(120s)
  tab = arrive_by_pedal()
  tab.finger_up()
  wait(200ms)
  match each(0..4) {
    0 => tab.click("Ride again")
    1 => tab.press("r")
    2 => tab.press_in("Ride again", "enter")
    else => tab.fire_event("Ride again", "click")
  }

  expect state_of(tab) == "at the start"
  tab.reload()
  expect text_of(tab, ".best") == "Best £4.98"
}

test "at every stall, a touch presses a button only if it begins after the first second" {
  set_time_limit(300s)
  is_order = each(false, true)
  tab = if is_order { start_order("Friday") } else { start_ride(road: "Oak Hollow") }
  buttons = ["Ride again", if is_order { "Back to the book" } else { "Choose a road" }]
  for chosen in buttons {
    shrink(tab)
    for key in ["space", "right"] { tab.key_down(key) }
    expect becomes_true(60s, () => text_of(tab, ".meters") is "1 m to market" | "2 m to market")
    tab.resize(390, 664)
    tab.finger_down("Steer down", 20.0, 20.0)
    while tab.count(css(".market")) == 0 { wait(10ms) }
    tab.finger_up()
    for key in ["space", "right"] { tab.key_up(key) }

    // She arrived at most 10 ms ago, so the last of these is before 0.99 s.
    for gap in [0ms, 245ms, 245ms, 245ms, 245ms] {
      wait(gap)
      for button in buttons { tab.tap(button) }
    }

    tab.finger_down(chosen, 20.0, 20.0)
    wait(30ms)
    tab.finger_up()
    expect state_of(tab) == "at the stall"
    tab.tap(chosen)
    expect tab.count(css(".market")) == 0
  }
}
