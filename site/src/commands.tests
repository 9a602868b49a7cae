// A test's tab has only a QWERTY keyboard, so these make their own events.

test "on a Colemak keyboard, steering down doesn't start the road again" {
  event = KeyEvent { key: "r", code: "KeyS" }
  expect order_for(event, :riding) is none
  expect order_for(event, :paused) == :restart
}
