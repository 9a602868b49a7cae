// A test's tab has only a QWERTY keyboard, so these make their own events.

test "on a Colemak keyboard, steering down doesn't start the road again" {
  event = KeyEvent { key: "r", code: "KeyS" }
  expect order_for(event, :riding) is none
  expect order_for(event, :paused) == :restart
}

test "on any keyboard, a key in a ride either moves her or gives its letter's order" {
  (key, order) = each(("p", Order.pause), ("r", Order.restart), ("m", Order.mute))
  for place in "ABCDEFGHIJKLMNOPQRSTUVWXYZ".chars {
    event = KeyEvent { key, code: "Key{place}" }
    expect order_for(event, :riding) == (if place is 'W' | 'A' | 'S' | 'D' { none } else { order })
    expect order_for(event, :paused) == order
  }
}

test "on a Cyrillic keyboard, P, R and M go by their places" {
  expect order_for(KeyEvent { key: "з", code: "KeyP" }, :riding) == :pause
  expect order_for(KeyEvent { key: "к", code: "KeyR" }, :riding) == :restart
  expect order_for(KeyEvent { key: "ь", code: "KeyM" }, :riding) == :mute
}

test "on a Dvorak keyboard, they go by their letters" {
  expect order_for(KeyEvent { key: "l", code: "KeyP" }, :riding) is none
  expect order_for(KeyEvent { key: "p", code: "KeyR" }, :riding) == :pause
}
