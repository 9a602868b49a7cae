import test_tabs { BrowserTab, TestColor, css, wait }
import ../helpers/playing { color_in, hold_to_market, start_ride, text_of }
import ../helpers/riders { ride_to_market }
import ../rules/bicycle { Controls }
import ../rules/ride { Ride }
import ../rules/road { Road }
import ../rules/trace { Sample }

fn color_at(tab: BrowserTab, meter: Int, y: F64) -> Text {
  color_in(tab, ".trace", (F64(meter) + 0.5) / 180.0, y / F64(chart_height))
}

test "the trace is below the stall, and shows what happened on the ride" with test_tabs {
  set_time_limit(120s)

  // This rides the same way with no page, and notes what happens without the ride's own trace.
  var ride = Ride(Road(:wood))
  var story: List<Text> = ["Runny cream from 0 m"]
  var breaks = List<Int>()
  var jolts = List.filled(180, 0)
  while not ride.has_arrived() {
    meter = ride.rig.bicycle.distance.floor().to_int_clamped()
    (stage, eggs) = (ride.jar.cream.stage, ride.rig.eggs.whole)
    ride.tick(Controls { is_pedaling: true })
    if ride.jar.cream.stage != stage { story.push("{ride.jar.cream.stage.label} from {meter} m") }
    if ride.rig.eggs.whole != eggs { breaks.push(meter) }
    jolts[meter] = max(jolts[meter], ride.rig.basket.jolt)
  }

  tab = start_ride(road: "Oak Hollow")
  hold_to_market(tab, ["space"])
  stall = tab.bounding_box(css(".stall"))
  expect tab.bounding_box(css(".trace")).y > stall.y + stall.height
  expect tab.texts(css("figcaption li"))[..4] == story
  [a, b, c, d, e, f] = breaks else panic("this ride breaks every egg")
  expect text_of(tab, ".breaks") == "Eggs broke at {a}, {b}, {c}, {d}, {e} and {f} m."

  // A column is red just where the jolt passed the limit, and the limit's line is to the same
  // scale.
  expect jolts.has(30) and jolts.has(31)
  for meter, jolt in jolts {
    if jolt >= 20 {
      expect color_at(tab, meter, 175.0) == (if jolt > 30 { "#b8382e" } else { "#8fb982" })
    }
  }

  limit_y = 178.0 - 60.0 * 30.0 / F64(jolts.max() else 0)
  expect color_at(tab, 2, limit_y) == "#b8382e"
  expect color_at(tab, a, limit_y - 3.0) == "#ffae1a"

  // The middle track begins smooth, and goes on to planks, roots and cobbles.
  expect [5, 20, 40, 95].map(meter => color_at(tab, meter, 88.0))
    == ["#f0e2bf", "#d0924a", "#5c3a24", "#8793a3"]
  expect [5, 20, 80, 120, 160].map(meter => color_at(tab, meter, 77.0))
    == ["#000000", "#8fbccb", "#5b8fa8", "#c9789a", "#f0b81e"]

  // Whipped cream hardly moves, so its columns are short.
  expect [20, 120].map(meter => color_at(tab, meter, 60.0)) == ["#8fbccb", "#000000"]
}

test "a gentle ride's trace stays under the limit's line" with test_tabs {
  set_time_limit(120s)
  ride = ride_to_market(Road(:wood), _ => Controls { is_pedaling: true, lean: :back })
  jolts = ride.trace.samples.map(sample => sample.hardest_jolt)
  hardest = jolts.max() else panic("the ride has no trace")
  meter = jolts.find(hardest) else panic("the hardest jolt is one of them")

  tab = start_ride(road: "Oak Hollow")
  hold_to_market(tab, ["space", "left"])
  expect text_of(tab, ".breaks") == "No jolt passed the limit."

  // The scale then ends at 4.0 G, so a tenth of gravity is a pixel and a half. The line covers
  // only part of its pixel, which rounds its red.
  column_top = 178.0 - 1.5 * F64(hardest)
  expect [178.0 - 1.5 * 30.0, column_top - 2.0, column_top + 1.0].map(y => color_at(tab, meter, y))
    == ["#b7382d", "#000000", "#8fb982"]
}

test "each jolt over the limit shows red, even with fewer pixels than meters" with test_tabs {
  set_time_limit(180s)
  ride = ride_to_market(Road(:lane), _ => Controls { is_pedaling: true, lean: :forward })
  tab = start_ride()
  hold_to_market(tab, ["space", "right"])

  // These give a meter from half a pixel to three and a half.
  for screen_width in [175, 240, 280, 305, 320, 390, 1000] {
    tab.resize(screen_width, 600)
    wait(250ms)
    width = tab.bounding_box(css(".trace")).width
    for meter, sample in ride.trace.samples {
      if sample.hardest_jolt <= 30 { continue }
      x = (width * F64(meter) / 270.0).round() + 0.5
      expect tab.color_at(css(".trace"), x, 177.0) == TestColor { r: 184, g: 56, b: 46, a: 255 }
    }
  }
}

expect describe_breaks(Trace()) == "No jolt passed the limit."

test "one broken egg is reported too" {
  var one_break = Trace()
  one_break.note(0, Sample { surface: :smooth, stage: :runny })
  one_break.note(1, Sample { surface: :roots, stage: :runny, hardest_jolt: 31, eggs_broken: 1 })
  expect describe_breaks(one_break) == "An egg broke at 1 m."
}
