import test_tabs { css }
import ../helpers/playing { start_ride }

with test_tabs

test "each grid and each spot for the second try begins at its own size of window" {
  tab = start_ride()
  for (width, height, classes) in [
    (761, 640, ".roomy.try-centered"),
    (761, 639, ".roomy.try-between_gauges"),
    (761, 521, ".roomy.try-between_gauges"),
    (761, 520, ".one_row.try-below_jar"),
    (760, 760, ".stacked.try-below_jar"),
    (760, 761, ".stacked.try-above_rider"),
    (390, 640, ".stacked.try-above_rider"),
    (390, 639, ".stacked.try-ahead_of_rider"),
    (390, 521, ".stacked.try-ahead_of_rider"),
    (390, 520, ".squeezed.try-ahead_of_rider"),
    (480, 481, ".squeezed.try-ahead_of_rider"),
    (480, 480, ".one_row.try-below_jar"),
    (479, 479, ".squeezed.try-below_jar"),
  ] {
    tab.resize(width, height)
    expect tab.count(css(classes)) == 1
  }
}
