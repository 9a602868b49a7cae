// Which layout a ride has in each window. Every size at which that changes is here, and `Riding`
// turns the answer into the classes that its parts' style sheets go by.

// These are media queries, so that they measure the window just as the sheets' `vw` and `dvh` do.
table Shape   | query: Str {
  upright     | "(aspect-ratio < 1)"
  // The map doesn't fit between pads of the full size.
  narrow      | "(max-width: 760px)"
  // The pads can't have two rows.
  short       | "(max-height: 520px)"
  // The map fits between pads that are in one row.
  long        | "(min-width: 480px)"
  // An upright window's gauges leave no room between them, and the map's words need small print.
  snug        | "(max-width: 840px)"
  // Between the rider and the tools, there's room for no more than the second try's words.
  slim        | "(max-width: 399px)"
  // The second try fits between the coach and the rider.
  fairly_tall | "(min-height: 640px)"
  // There's sky to spare.
  tall        | "(min-height: 700px)"
}

// All four have the gauges on top, and then an order's terms, the coach and the rider. They differ
// at the bottom, and all but `roomy` have smaller panels and print.
pub type Grid =
  // A desktop or a tablet has the map between the pads.
  | roomy
  // A phone has the map above the pads.
  | stacked
  // A phone on its side has the pads in one row, with the map between them.
  | one_row
  // The smallest windows have the pads in one row, with the map above them.
  | squeezed

table grid_for(is_short: Bool, is_narrow: Bool, is_long_and_sideways: Bool) -> Grid {
  false | false | _     => :roomy
  false | true  | _     => :stacked
  true  | _     | true  => :one_row
  true  | _     | false => :squeezed
}

// Where the second try's button goes, and then its notice. It's never on the rider or the road
// ahead. On a small screen it keeps to the left if it can, near the thumb that isn't pedaling.
pub type Spot = centered | between_gauges | above_rider | ahead_of_rider | below_jar

table spot_for(grid: Grid, is_upright: Bool, is_fairly_tall: Bool) -> Spot {
  :roomy | _     | true  => :centered
  :roomy | _     | false => :between_gauges
  _      | true  | true  => :above_rider
  _      | true  | false => :ahead_of_rider
  _      | false | _     => :below_jar
}

pub data Layout {
  grid: Grid,
  is_upright: Bool,
  second_try: Spot,
  // It has no icon or key.
  has_bare_second_try: Bool,
  // The sound's button and Pause are otherwise between the gauges.
  has_tools_below_coach: Bool,
  // Their close-ups are above their bars, and not beside them.
  has_tall_gauges: Bool,
  has_small_print_on_map: Bool,
}

fn window_is(shape: Shape) -> Bool { Window.matches_media(shape.query) }

pub fn layout_of_window() -> Layout {
  is_upright = window_is(:upright)
  grid = grid_for(window_is(:short), window_is(:narrow), window_is(:long) and not is_upright)
  Layout {
    grid,
    is_upright,
    second_try: spot_for(grid, is_upright, window_is(:fairly_tall)),
    has_bare_second_try: window_is(:slim) and not window_is(:fairly_tall),
    has_tools_below_coach: is_upright and window_is(:snug),
    has_tall_gauges: window_is(:narrow) and window_is(:tall),
    has_small_print_on_map: window_is(:snug) or window_is(:short),
  }
}
