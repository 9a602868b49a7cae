test "a word waits for the last of its kind to fade, but not for other words" {
  var exclamations = Exclamations()
  exclamations.react(:thump(1.0), 0)
  exclamations.react(:thump(1.0), 109)
  exclamations.react(:broken_egg, 109)
  expect exclamations.showing.map(shown => shown.born) == [0, 109]
  exclamations.react(:thump(1.0), 110)
  expect exclamations.showing.map(shown => shown.born) == [109, 110]
}
