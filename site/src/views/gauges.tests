import test_tabs { BrowserTab, becomes_true, css, role, wait }
import ../helpers/playing {
  color_in, open_book, row_of_marker, shrink, start_ride, take_order, text_of,
}
import ../helpers/windows { common_windows }
import ../rules/bicycle { Controls }
import ../rules/ride { Ride }
import ../rules/road { Road }

with test_tabs

fn stage_bars(tab: BrowserTab) -> List<Text> {
  Stage.all.map(stage => tab.attribute(role(:progressbar, stage.label), "aria-valuenow") else "")
}

// Which of the four stages' colors can be seen in the jar's close-up, counting from 0.
fn stages_in_jar(tab: BrowserTab) -> List<Int> {
  colors = [0.33, 0.5, 0.67].flat_map(across => {
    [0.34, 0.48, 0.62, 0.76, 0.9].map(down => color_in(tab, ".jar .close-up", across, down))
  })

  [0, 1, 2, 3].filter(stage => colors.has(["#ffffff", "#fff6d8", "#ffecb0", "#ffd23f"][stage]))
}

// The jolt that the gauge gives in words, in tenths of gravity.
fn jolt_reading(tab: BrowserTab) -> Int {
  figure = text_of(tab, ".basket p span").words().list()[1].replace(".", "")
  figure.to_int() else panic("the gauge shows no number")
}

// The jolt at which something's right edge stands, on a bar that runs from 0 to 5.0 G.
fn place_on_bar(tab: BrowserTab, selector: Str) -> F64 {
  (bar, box) = (tab.bounding_box(css(".basket .bar")), tab.bounding_box(css(selector)))
  50.0 * (box.x + box.width - bar.x) / bar.width
}

test "the mark stands at 3.0 G on any screen" {
  tab = start_ride()
  for (width, height) in common_windows {
    tab.resize(width, height)
    expect place_on_bar(tab, ".limit").is_near(30.0, 0.05)
  }
}

test "at 3.0 G the needle meets the mark, and only at 3.1 G does it pass it and warn" {
  set_time_limit(120s)
  tab = start_ride(road: "Oak Hollow")
  shrink(tab)
  tab.key_down("space")
  var readings = List<Int>(), eggs = "6 eggs"

  // This looks at every frame of the first 22 seconds.
  for _ in 0..22 * 4 {
    wait(250ms)
    jolt = jolt_reading(tab)
    readings.push(jolt)
    expect tab.is_visible(css(".over")) == (jolt > 30)
    if jolt > 0 { expect place_on_bar(tab, ".needle").is_near(F64(jolt), 0.05) }
    if jolt <= 30 { expect text_of(tab, ".basket h2") == eggs }
    eggs = text_of(tab, ".basket h2")
  }

  expect readings.has(30) and readings.has(31)

  // The same ride with no page has the same hardest jolt.
  var ride = Ride(Road(:wood))
  while ride.seconds() < 22 { ride.tick(Controls { is_pedaling: true }) }
  expect readings.max() == ride.trace.samples.map(sample => Int(sample.hardest_jolt)).max()
}

test "a sprint down a smooth track leaves both gauges at nothing" {
  tab = start_ride()
  tab.press("down")
  tab.key_down("space")
  tab.key_down("right")
  wait(6s)
  expect text_of(tab, ".meters") != "270 m to market"
  to_go = text_of(tab, ".meters").words().list()[0].to_float() else 0.0
  expect color_in(tab, ".route", 1.0 - to_go / 270.0, 0.83) == "#b8382e"
  expect stage_bars(tab) == ["0", "0", "0", "0"]
  expect text_of(tab, ".basket :is(h2, p span, b)") == "6 eggs | Jolt 0.0 G | Limit 3.0 G"
}

test "when an egg breaks, the needle is past the mark" {
  tab = start_ride()
  tab.key_down("space")
  tab.key_down("right")
  expect becomes_true(10s, () => text_of(tab, ".basket h2") == "5 eggs")
  (needle, limit) = (tab.bounding_box(css(".needle")), tab.bounding_box(css(".limit")))
  expect needle.x + needle.width > limit.x + limit.width
  expect tab.count(css(".over")) == 1
  expect (text_of(tab, ".basket p span").words().list()[1].to_float() else 0.0) > 3.0

  // Once she has stopped, the yolk can be seen running down the basket.
  tab.key_up("space")
  wait(5s)
  expect color_in(tab, ".basket .close-up", 0.656, 0.63) == "#ffae1a"

  // Another broke as she slowed, so the fourth egg is whole and the fifth is open.
  expect text_of(tab, ".basket h2") == "4 eggs"
  expect [0.22, 0.46].map(across => color_in(tab, ".basket .close-up", across, 0.47))
    == ["#e9bb8c", "#ffae1a"]
}

test "an egg that breaks while the needle is sinking still gets its warning" {
  set_time_limit(120s)
  tab = start_ride()
  shrink(tab)
  tab.key_down("space")
  tab.key_down("right")

  // Some of these eggs break on a smaller jolt, soon after a larger one.
  for left in reverse 0..6 {
    expect becomes_true(15s, () => text_of(tab, ".basket h2") == left.with_noun("egg"))
    for _ in 0..2 {
      expect jolt_reading(tab) > 30
      expect tab.is_visible(css(".over"))
      wait(250ms)
    }
  }
}

test "the cream lies flat in the close-up until she reaches the bumps" {
  tab = start_ride(road: "Oak Hollow")
  shrink(tab)
  tab.key_down("space")

  // This spot is just under the surface, beside the glass.
  for _ in 0..12 {
    wait(250ms)
    expect color_in(tab, ".jar .close-up", 0.82, 0.64) == "#ffffff"
  }

  expect becomes_true(4s, () => color_in(tab, ".jar .close-up", 0.82, 0.64) == "#8fbccb")
}

test "the jar shows each stage in turn" {
  set_time_limit(120s)
  tab = start_ride()
  shrink(tab)
  tab.key_down("space")
  for done, label in ["Runny cream", "Thick cream", "Whipped cream", "Butter"] {
    expect becomes_true(25s, () => text_of(tab, ".jar h2") == label)
    bars = stage_bars(tab)
    expect bars[..done].all(bar => bar == "100") and bars[done + 1..].all(bar => bar == "0")
    expect stages_in_jar(tab) == [done]
    if label != "Butter" { expect text_of(tab, ".jar p") == "Stage {done + 1} of 4" }

    // The bar is filled as far as it tells a screen reader.
    expect becomes_true(10s, () => (stage_bars(tab)[done].to_int() else 0) >= 10)
    bar = ".bar[aria-label='{label}']"
    filled = tab.bounding_box(css("{bar} div")).width / tab.bounding_box(css(bar)).width
    expect (100.0 * filled).to_fixed(0) == stage_bars(tab)[done]
  }

  expect tab.has_text(css(".jar p"), " of 250 g")
}

test "the map shows each track's patches, and a key that repeats steers just once" {
  tab = start_ride()
  expect color_in(tab, ".route", 20.5 / 90.0, 0.17) == "#d0924a"
  expect color_in(tab, ".route", 10.5 / 90.0, 0.5) == "#8793a3"
  expect color_in(tab, ".route", 25.5 / 90.0, 0.83) == "#5c3a24"

  for _ in 0..3 { tab.press("down") }
  tab.key_down("space")
  wait(1s)
  expect row_of_marker(tab) == 2
  tab.key_down("up")
  tab.key_repeat("up")
  wait(1s)
  expect row_of_marker(tab) == 1
}

test "the jar's gauge marks what each order wants, and nothing in an ordinary ride" {
  tab = open_book()

  // The lump weighs 151 g at 34% of its bar, and 200 g at 67%.
  for (day, label, from, to) in [
    ("Monday", "Butter", 67.0, 100.0),
    ("Tuesday", "Whipped cream", 0.0, 100.0),
    ("Wednesday", "Butter", 34.0, 67.0),
    ("Thursday", "Thick cream", 0.0, 100.0),
    ("Friday", "Butter", 0.0, 100.0),
    ("Saturday", "Butter", 100.0, 100.0),
  ] {
    take_order(tab, day)
    bar = tab.bounding_box(css(".bar[aria-label='{label}']"))
    mark = tab.bounding_box(css(".wanted"))
    expect mark.x.is_near(bar.x + bar.width * from / 100.0, 0.1)
    expect mark.width.is_near(max(bar.width * (to - from) / 100.0, 1.0), 0.1)
    for button in ["Pause", "Back to the book"] { tab.click(button) }
  }

  for button in ["Choose a road", "Ride Dairy Lane"] { tab.click(button) }
  expect tab.count(css(".wanted, .ride-terms")) == 0
}
