import test_tabs { becomes_true, css, wait }
import ../helpers/playing {
  hold_to_market, play_two_breaks, shrink, start_order, start_ride, text_of,
}
import ../helpers/riders { skillful }
import ../rules/bicycle { Controls }
import ../rules/orders { Day }
import ../rules/outing { Outing }
import ../rules/road { Road }

const lean_back = "Too hard! Lean back ← over big bumps to spare the eggs."
const steer_around = "Too hard, even leaning back! Steer ↑ ↓ around the biggest bumps."

test "a good ride hears each piece of advice once, in order" {
  var ride = Ride(Road(:lane)), heard = List<Text>()
  while not ride.has_arrived() {
    opening = ordinary_advice(ride).words().list()[..2].join(" ")
    if heard.last() != opening { heard.push(opening) }
    ride.tick(skillful(ride))
  }

  expect heard == [
    "Hold the", "Smooth road", "It’s sloshing!", "It’s thickening.", "It has", "Butter! Hold",
    "That’s a",
  ]
}

test "a rider who takes the advice about a broken egg breaks no more" with test_tabs {
  tab = start_ride(road: "Oak Hollow")
  shrink(tab)
  tab.key_down("space")
  expect becomes_true(15s, () => tab.has_text(css(".coach"), "Too hard! Lean back"))
  tab.key_down("left")
  wait(8s)
  expect text_of(tab, ".basket h2") == "5 eggs"
  expect not tab.has_text(css(".coach"), "Too hard!")
}

test "a rider who was leaning back is told to steer, even once she has sat up" with test_tabs {
  set_time_limit(120s)
  tab = start_ride(road: "Mill Boardwalk")
  shrink(tab)
  for key in ["up", "space", "left"] { tab.key_down(key) }
  expect becomes_true(60s, () => text_of(tab, ".basket h2") == "5 eggs")
  expect text_of(tab, ".coach") == steer_around
  tab.key_up("left")
  wait(500ms)
  expect text_of(tab, ".coach") == steer_around
}

test "a rider who was upright is told to lean back, even once she has" with test_tabs {
  tab = start_ride(road: "Oak Hollow")
  shrink(tab)
  tab.key_down("space")
  expect becomes_true(15s, () => text_of(tab, ".basket h2") == "5 eggs")
  tab.key_down("left")
  wait(500ms)
  expect text_of(tab, ".coach") == lean_back
}

// Checks the advice in the ten meters after each break, and returns how she leaned at each.
fn ride_with_coach(road: Road, choose: fn(Int) -> Controls) -> List<F64> {
  var ride = Ride(road), leans = List<F64>(), broke_at = 0.0
  while not ride.has_arrived() {
    eggs = ride.rig.eggs.whole
    ride.tick(Controls { ..choose(ride.ticks), is_pedaling: true })
    if ride.rig.eggs.whole < eggs {
      leans.push(ride.rig.bicycle.lean)
      broke_at = ride.rig.bicycle.distance
    }

    lean = leans.last() else continue
    if ride.rig.bicycle.distance > broke_at + 10.0 { continue }
    if ride.rig.eggs.whole == 0 {
      expect ordinary_advice(ride).starts_with("That was the last egg.")
    } else {
      expect ordinary_advice(ride) == (if lean < -0.5 { steer_around } else { lean_back })
    }
  }

  leans
}

test "however she rides, the advice fits her lean as the latest egg broke" (
  road: Road,
  moves: List<Controls>,
) {
  _ = ride_with_coach(road, tick => moves.get(tick / 40 % (moves.size + 1)) else Controls {})
}

test "the advice changes halfway into leaning back" {
  // Leaning back in every other tick keeps her just one side of halfway or the other.
  leans = [0, 1].flat_map(beat => ride_with_coach(Road(:lane), tick => {
    Controls { lean: if tick % 2 == beat { :back } else { :upright }, track: 2 }
  }))

  expect leans.any(lean => -0.52 < lean < -0.5) and leans.any(lean => -0.5 < lean < -0.48)
}

test "the last egg has its own line, even if she was leaning back" {
  leans = ride_with_coach(Road(:boardwalk), tick => {
    Controls { lean: if tick < 1700 { :forward } else { :back }, track: 0 }
  })

  expect leans.size == 6 and leans[5] < -0.5
}

const thats_the_order = "That’s the order. Take the smoothest way to market."
const overdone = "The jar is overdone for this order. Pause, and start again."
const too_few_eggs = "Too few eggs are left for this order. Pause, and start again."
const too_late = "The bell has rung for this order. Pause, and start again."

test "on Tuesday the cream is whipped, and then overdone, after the bell too" with test_tabs {
  set_time_limit(120s)
  tab = start_order("Tuesday")
  shrink(tab)
  expect text_of(tab, "[role=timer]") == "Bell in 55 s"
  tab.key_down("space")
  expect becomes_true(50s, () => text_of(tab, ".meters") is "70 m to market" | "69 m to market")
  expect text_of(tab, ".jar h2, .coach") == "Whipped cream | {thats_the_order}"
  expect becomes_true(15s, () => text_of(tab, ".coach") != thats_the_order)
  expect text_of(tab, ".meters") is "35 m to market" | "34 m to market" | "33 m to market"
  expect text_of(tab, ".coach") == overdone
  expect becomes_true(15s, () => text_of(tab, "[role=timer]") == "The bell has rung")
  expect text_of(tab, ".coach") == overdone

  hold_to_market(tab, [])
  expect text_of(tab, ".terms dt") == "Whipped cream | All 6 eggs | Bell at 55 s"
  expect text_of(tab, ".brought") == "Butter, 146 g | 6 eggs | 56 s"
  expect text_of(tab, ".verdict, dd.total") == "Missed | Met | Missed | £0.00"
}

// Checks the advice all along the road against the owner's words, and returns the lines in order.
fn ride_order_with_coach(order: Order, choose: fn(Int) -> Controls) -> List<Text> {
  // The stages count from 0, and butter goes by its weight.
  (least, most) = [(200, 250), (2, 2), (150, 200), (1, 1), (100, 250), (250, 250)][Int(order.day)]
  var ride = Ride(order.road()), heard = List<Text>()
  while not ride.has_arrived() {
    ride.tick(Controls { ..choose(ride.ticks), is_pedaling: true })
    if ride.ticks % 20 != 0 { continue }
    jar = max(Int(ride.jar.cream.stage), ride.jar.cream.butter_grams())
    ordinary = ordinary_advice(ride)
    expected: Text = if jar > most {
      overdone
    } else if ride.rig.eggs.whole < order.day.eggs {
      too_few_eggs
    } else if ride.seconds() >= order.bell() {
      too_late
    } else if ordinary.starts_with("Too hard") or ordinary.starts_with("That was the last egg") {
      ordinary
    } else if jar >= least {
      thats_the_order
    } else {
      ordinary.replace("a full pat", "{least} g")
    }

    expect advice_for_order(ride, order, none) == expected
    if heard.last() != expected { heard.push(expected) }
  }

  heard
}

test "however she rides an order, the coach's lines outrank each other as they should" (
  order: Order,
  moves: List<Controls>,
) {
  _ = ride_order_with_coach(
    order,
    tick => moves.get(tick / 400 % (moves.size + 1)) else Controls {},
  )
}

fn heard_on(day: Day, controls: Controls) -> List<Text> {
  ride_order_with_coach(Order { week: 1, day }, _ => controls)
}

test "a broken egg's advice interrupts the news that the order is ready" {
  expect heard_on(:monday, Controls {}).reversed()[..3]
    == [thats_the_order, lean_back, thats_the_order]
}

test "an overdone jar outranks too few eggs, and they outrank the bell" {
  expect heard_on(:thursday, Controls { track: 2 }).reversed()[..2] == [overdone, too_few_eggs]
  expect heard_on(:tuesday, Controls { lean: :back, track: 2 }).reversed()[..2]
    == [overdone, too_late]

  // She sits up only once the bell has rung.
  heard = ride_order_with_coach(Order { week: 1, day: :saturday }, tick => {
    Controls { lean: if tick < 53 * 240 { :back } else { :forward } }
  })

  expect heard.reversed()[..2] == [too_few_eggs, too_late]
}

const take_it = "Too few eggs! Take your second try."

test "the coach suggests the second try that saves Saturday's order" with test_tabs {
  set_time_limit(120s)
  tab = start_order("Saturday")
  shrink(tab)
  expect text_of(tab, ".ride-terms") == "Squire’s cook: Butter, 250 g · All 6 eggs · Bell at 52 s"
  for key in ["down", "space", "left"] { tab.key_down(key) }
  wait(49750ms)
  expect text_of(tab, ".coach, .meters") == "{thats_the_order} | 44 m to market"
  tab.key_up("left")
  tab.key_down("right")
  wait(250ms)
  expect text_of(tab, ".basket h2, .coach, .meters") == "5 eggs | {take_it} | 43 m to market"
  tab.press("b")
  expect text_of(tab, ".basket h2, .coach, .meters")
    == "6 eggs | {thats_the_order} | 50 m to market"
}

test "a second try that leaves too few eggs is on offer, but isn't suggested" with test_tabs {
  set_time_limit(120s)
  tab = start_order("Saturday")
  play_two_breaks(tab, second => {
    if second < 40 { return }
    expect text_of(tab, ".coach") == (if second <= 42 { take_it } else { too_few_eggs })
    expect tab.count(css("button.second-try")) == 1
  })
}

test "a second try is suggested only in place of too few eggs, before the bell, and if it's enough" (
  order: Order,
  moves: List<Controls>,
) {
  var outing = Outing(order.road())
  while not outing.ride.has_arrived() {
    move = moves.get(outing.ride.ticks / 400 % (moves.size + 1)) else Controls {}
    _ = outing.tick(Controls { ..move, is_pedaling: true }, order.bell())
    if outing.ride.ticks % 20 != 0 { continue }
    eggs = outing.offer()?.snapshot.rig.eggs.whole else continue
    usual = advice_for_order(outing.ride, order, none)
    helps =
      usual == too_few_eggs and eggs >= order.day.eggs and outing.ride.seconds() < order.bell()
    expect advice_for_order(outing.ride, order, eggs) == (if helps { take_it } else { usual })
  }
}

test "no second try is suggested for an overdone jar, or once the bell rings" {
  var ride = Ride(Road(:wood))
  while ride.seconds() < 52 {
    if ride.rig.eggs.whole < 6 {
      expect advice_for_order(ride, Order { week: 1, day: :saturday }, 6) == take_it
    }

    ride.tick(Controls { is_pedaling: ride.rig.bicycle.distance < 150.0 })
  }

  expect [Day.saturday, Day.thursday].map(day => {
    advice_for_order(ride, Order { week: 1, day }, 6)
  }) == [too_few_eggs, overdone]
}
