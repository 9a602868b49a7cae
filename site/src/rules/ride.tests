import ../helpers/riders { all_roads, ride_to_market, skillful }
import ./bicycle { Lean, wheelbase }
import ./road { Country, Track }
import ./surface { patch_length }
import ./ticks { ticks_per_second }

fn steadily(road: Road, lean: Lean) -> Ride {
  ride_to_market(road, _ => Controls { is_pedaling: true, lean })
}

test "nothing that she does on a smooth track churns the cream" (moves: List<(Bool, Lean)>) {
  var ride = Ride(Road(:lane)), tick = 0

  // The lane's near track is smooth for 39 meters.
  while ride.rig.bicycle.distance + wheelbase < 38.9 {
    (is_pedaling, lean) = moves.get(tick / 40) else (true, Lean.forward)
    tick += 1
    ride.tick(Controls { is_pedaling, lean, track: 2 })
  }

  expect ride.jar.cream.churning == 0 and ride.rig.eggs.whole == 6
}

test "steering onto a smooth track doesn't catch the bumps of the one beyond it" {
  var ride = Ride(Road(:lane))

  // From 12 to 24 meters, only the lane's far track has cobbles.
  while ride.rig.bicycle.distance < 11.0 { ride.tick(Controls { is_pedaling: true, track: 2 }) }
  while ride.rig.bicycle.distance + wheelbase < 23.9 {
    ride.tick(Controls { is_pedaling: true, track: 1 })
  }

  expect ride.jar.cream.churning == 0 and ride.jar.is_still()
}

test "weaving between two smooth tracks shakes nothing, on any stretch of any road" {
  road = all_roads[each(0..21)]
  ticks_per_turn = each(10, 60, 170)

  // She steers at full strength only at the second pace.
  pace = each(0.6, 1.1)
  var stretches = 0
  for far in 0..2 {
    for index, patch in road.patches(far) {
      if patch != :smooth or road.patches(far + 1)[index] != :smooth { continue }
      start = F64(index) * patch_length
      var ride = Ride { road, rig: Rig { bicycle: Bicycle { distance: start } } }
      while ride.rig.bicycle.distance + wheelbase < start + patch_length - 0.1 {
        // She sets out from the middle track, and crawls so as to have time to come back.
        track = if ride.ticks / ticks_per_turn % 2 == 0 { 2 * far } else { 1 }
        ride.tick(Controls { is_pedaling: ride.rig.bicycle.speed < pace, track })
      }

      expect ride.jar.is_still() and ride.jar.cream.churning == 0
      stretches += 1
    }
  }

  expect stretches > 20
}

test "the claims about smooth ground apply to a good part of every stage of a ride" {
  var ride = Ride(Road(:lane)), smooth_ticks = [0; 4]
  while not ride.has_arrived() {
    ride.tick(Controls { is_pedaling: true })
    if ride.is_on_smooth_ground() { smooth_ticks[Int(ride.jar.cream.stage)] += 1 }
  }

  expect smooth_ticks.all(ticks => ticks > ticks_per_second)
}

// A ride on the boardwalk in mid-slosh, moved to the endless smooth hills behind the dairy.
fn off_the_bumps(stage: Stage) -> Ride {
  var ride = Ride(Road(:boardwalk))
  while ride.jar.cream.percent_through(stage) < 10 { ride.tick(Controls { is_pedaling: true }) }
  ride.rig.bicycle.distance = -1000.0
  ride
}

test "on smooth ground any slosh settles, however she rides" (stage: Stage, moves: List<Controls>) {
  var ride = off_the_bumps(stage)
  expect not ride.jar.is_settled()

  // Some of these rhythms rock the frame in time with its own bounce.
  ticks_per_move = each(12, 22, 240)
  sprint = Controls { is_pedaling: true, lean: :forward }
  for tick in 0..25 * ticks_per_second {
    ride.tick(moves.get(tick / ticks_per_move % (moves.size + 1)) else sprint)
    if tick >= 20 * ticks_per_second {
      expect ride.jar.is_settled() and ride.rig.bicycle.is_nearly_gliding()
    }
  }

  expect ride.jar.cream.percent_through(stage) < 30
}

test "a skillful rider brings all the butter and all the eggs within a minute" {
  ride = ride_to_market(Road(each(Country.lane, Country.boardwalk, Country.wood)), skillful)
  expect ride.jar.cream.butter_grams() == 250
  expect ride.rig.eggs.whole == 6
  expect ride.ticks < 60 * ticks_per_second
}

test "no one way of sitting does everything" {
  road = Road(each(Country.lane, Country.boardwalk, Country.wood))
  expect steadily(road, :back).ticks > 60 * ticks_per_second
  expect steadily(road, :forward).rig.eggs.whole == 0
  upright = steadily(road, :upright)
  expect upright.rig.eggs.whole < 6 or upright.jar.cream.butter_grams() < 250
}

test "a beginner who only pedals down the lane still hears the cream break" {
  expect steadily(Road(:lane), :upright).jar.cream.stage == :butter
}

test "the lump knocks the bicycle off its line, and cream never does" {
  var ride = Ride(Road(:boardwalk)), widest_swerve = 0.0
  while not ride.has_arrived() {
    ride.tick(Controls { is_pedaling: true })
    widest_swerve = max(widest_swerve, (ride.rig.bicycle.across - 1.0).abs())
    expect ride.jar.cream.stage == :butter or widest_swerve == 0.0
  }

  expect 0.1 < widest_swerve < 0.5
}

test "the lump and the bicycle don't keep shaking each other once she has stopped" {
  var ride = Ride(Road(:wood))
  while ride.knock.length() < 0.5 { ride.tick(skillful(ride)) }
  rest = Controls { lean: each(Lean.back, Lean.upright, Lean.forward) }
  for _ in 0..20 * ticks_per_second { ride.tick(rest) }
  (churning, distance) = (ride.jar.cream.churning, ride.rig.bicycle.distance)
  for _ in 0..10 * ticks_per_second { ride.tick(rest) }
  expect ride.jar.cream.churning == churning and churning < Stage.butter.ends_at
  expect ride.rig.bicycle.distance == distance
}

test "however she rides, she stays on the road" (road: Road, moves: List<Controls>) {
  var ride = Ride(road)
  for controls in moves {
    for _ in 0..ticks_per_second {
      ride.tick(controls)
      expect -0.5 < ride.rig.bicycle.across < 2.5
      expect ride.rig.bicycle.rear.height.abs() < 1.0 and ride.rig.bicycle.front.height.abs() < 1.0
    }
  }
}

test "the lump doesn't knock her off the road as she sprints along its edge" {
  churn = Controls { is_pedaling: true, lean: :back, track: 0 }
  sprint = Controls { is_pedaling: true, lean: :forward, track: 2 }
  var ride = Ride(Road(:wood))
  while not ride.has_arrived() {
    ride.tick(if ride.rig.bicycle.distance < 120.0 { churn } else { sprint })
    expect ride.rig.bicycle.across < 2.5
  }
}

test "steering on and off a root at a standstill churns nothing" {
  var ride = Ride(Road(:wood))
  for _ in 0..4 * ticks_per_second { ride.tick(Controls { is_pedaling: true }) }
  while ride.rig.bicycle.speed > 0.0 { ride.tick(Controls {}) }
  expect ride.rig.bicycle.distance.is_near(14.3, 0.1)

  // She taps ↑ and ↓ in turn, four times a second.
  var untapped = copy ride
  for tick in 0..100 * ticks_per_second {
    ride.tick(Controls { track: tick / (ticks_per_second / 4) % 2 })
    untapped.tick(Controls {})
  }

  expect ride.jar.cream.stage == :runny and ride.jar.cream.churning == untapped.jar.cream.churning
  expect ride.rig.bicycle.across == 1.0 and ride.rig.eggs.whole == 6
}

test "cream that's churned on one spot has all its stages in the trace" {
  var ride = Ride(Road(:wood))
  while ride.rig.bicycle.distance < 12.5 {
    ride.tick(Controls { is_pedaling: ride.rig.bicycle.speed < 0.6 })
  }

  // She stops, and somebody bounces the rack for her.
  while ride.jar.cream.stage != :butter {
    expect ride.seconds() < 300
    if ride.ticks % 60 == 0 { ride.rig.bicycle.rear.climb += 1.0 }
    ride.tick(Controls {})
  }

  expect Stage.all.filter_map(stage => ride.trace.meter_reaching(stage)) == [0, 12, 12, 12]
}

test "going back to before the cream broke leaves it butter, and the basket feels no extra jolt" {
  pedal = Controls { is_pedaling: true }
  var ride = Ride(Road(:boardwalk))
  while ride.jar.cream.percent_through(:whipped) < 95 { ride.tick(pedal) }
  var earlier = copy ride
  while ride.jar.cream.stage != :butter { ride.tick(pedal) }
  (jar, ticks) = (ride.jar, ride.ticks)
  ride.go_back_to(earlier.snapshot())
  expect ride.jar == jar and ride.ticks == ticks and ride.rig.bicycle == earlier.rig.bicycle

  ride.tick(pedal)
  earlier.tick(pedal)
  expect ride.rig.basket == earlier.rig.basket
}

test "the clock runs on even if she goes back to the very start, and stands there" {
  var ride = Ride(Road(:lane))
  start = ride.snapshot()
  for _ in 0..ticks_per_second { ride.tick(Controls { is_pedaling: true }) }
  ride.go_back_to(start)
  for _ in 0..ticks_per_second { ride.tick(Controls {}) }
  expect ride.rig.bicycle.distance == 0.0 and ride.ticks == 2 * ticks_per_second
}
