import test_tabs { wait }
import ./helpers/playing { shrink, shrink_but_fit, start_order, start_ride }

data Earplugs {}

Earplugs is Speaker {
  fn wake(self) {}
  fn play(self, _note: Note) {}
}

test "bumps are heard until the sound is turned off, and it stays off"
    with test_tabs, Speaker = Earplugs {} {
  tab = start_ride(road: "Oak Hollow")
  shrink_but_fit(tab)
  tab.key_down("space")
  wait(3s)
  expect Speaker.play.calls.is_empty()
  wait(3s)
  tab.click("Turn the sound off")
  heard = Speaker.play.calls.size
  wait(2s)
  expect Speaker.play.calls.size == heard and heard > 0

  tab.reload()
  tab.click("Ride Oak Hollow")
  expect tab.is_visible("Turn the sound on")
  tab.press("m")
  expect tab.is_visible("Turn the sound off")
}

test "an order's bell is heard at the order's time" with test_tabs, Speaker = Earplugs {} {
  set_time_limit(120s)
  tab = start_order("Friday")
  shrink(tab)

  // She starts the clock, and rolls to a stop before the first bump, so nothing else is heard.
  tab.key_down("space")
  wait(500ms)
  tab.key_up("space")
  wait(38s)
  expect Speaker.play.calls.is_empty()
  wait(1s)
  expect Speaker.play.calls.size == notes_for(:bell).size
}
