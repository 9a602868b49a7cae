// A test's tab has only a QWERTY keyboard, so these make their own events.

test "on a Colemak keyboard, steering down doesn't start the road again" {
  event = KeyEvent { key: "r", code: "KeyS" }
  expect command_for(event, :riding) is none
  expect command_for(event, :paused) == :restart
}

test "on any keyboard, a key in a ride either moves her or gives its letter's command" {
  (key, command) = each(("p", CommandId.pause), ("r", CommandId.restart), ("m", CommandId.mute))
  for place in "ABCDEFGHIJKLMNOPQRSTUVWXYZ".chars {
    event = KeyEvent { key, code: "Key{place}" }
    expect command_for(event, :riding)
      == (if place is 'W' | 'A' | 'S' | 'D' { none } else { command })
    expect command_for(event, :paused) == command
  }
}

test "on a Cyrillic keyboard, P, R and M go by their places" {
  expect command_for(KeyEvent { key: "з", code: "KeyP" }, :riding) == :pause
  expect command_for(KeyEvent { key: "к", code: "KeyR" }, :riding) == :restart
  expect command_for(KeyEvent { key: "ь", code: "KeyM" }, :riding) == :mute
}

test "on a Dvorak keyboard, they go by their letters" {
  expect command_for(KeyEvent { key: "l", code: "KeyP" }, :riding) is none
  expect command_for(KeyEvent { key: "p", code: "KeyR" }, :riding) == :pause
}

test "a letter of any other alphabet does just what a QWERTY keyboard's key does in its place" (
  phase: Phase,
  shift: Bool,
  ctrl: Bool,
  repeat: Bool,
) {
  // These are Cyrillic, Greek, Hebrew, Arabic, Armenian, Georgian, Thai, Hindi and Korean. The
  // Cyrillic р and м only look like p and m. Hindi has a vowel sign in R's place, and Arabic has a
  // key for two letters.
  for key in ["р", "м", "З", "π", "פ", "ح", "لا", "պ", "პ", "ย", "ज", "ी", "ㅔ"] {
    for place in "ABCDEFGHIJKLMNOPQRSTUVWXYZ".chars {
      letter = if shift { place } else { place.lower_ascii() }
      qwerty = KeyEvent { key: "{letter}", code: "Key{place}", shift, ctrl, repeat }
      expect command_for(KeyEvent { ..qwerty, key }, phase) == command_for(qwerty, phase)
    }

    expect command_for(KeyEvent { key, code: "BracketLeft" }, phase) is none
  }
}

test "no other key goes by its place" {
  code = each("KeyP", "KeyR", "KeyM")
  for key in ["l", "é", "ř", "ß", "ı", "ơ", "ə", ";", "№", "€", "٣", "\u{301}", "Dead", ""] {
    expect command_for(KeyEvent { key, code }, :riding) is none
  }
}

test "B goes by its letter, or by its place in another alphabet, and works only as she rides" (
  phase: Phase,
) {
  expected = if phase == :riding { CommandId.second_try } else { none }
  for (key, code) in [("b", "KeyB"), ("b", "KeyN"), ("и", "KeyB")] {
    expect command_for(KeyEvent { key, code }, phase) == expected
  }

  // Dvorak has an X in B's place.
  expect command_for(KeyEvent { key: "x", code: "KeyB" }, phase) is none
}
