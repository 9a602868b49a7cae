import ../helpers/riders { skillful }
import ./cream { Stage }
import ./ride { Ride }
import ./ticks { ticks_per_second }

test "wherever she stops, no steering changes the jar or the basket" (
  road: Road,
  stage: Stage,
  moves: List<(Lean, Track)>,
) {
  var ride = Ride(road)
  while ride.jar.cream.percent_through(stage) < 10 { ride.tick(skillful(ride)) }
  while ride.rig.bicycle.speed > 0.0 { ride.tick(Controls {}) }
  for (lean, track) in moves {
    for _ in 0..ticks_per_second / 4 {
      (distance, across) = (ride.rig.bicycle.distance, ride.rig.bicycle.across)
      var steered = copy ride
      steered.tick(Controls { lean, track })
      ride.tick(Controls { lean })

      // A lump may still nudge her along.
      if ride.rig.bicycle.distance > distance { continue }
      expect steered.rig.bicycle.across == across
      expect steered.jar == ride.jar and steered.rig.basket == ride.rig.basket
    }
  }
}

test "at any crawl she reaches the next track, but not within a quarter of a meter" {
  speed = each(0.01, 0.1, 0.3, 0.6, 0.99)
  (from, picked) = each((0, 1), (1, 0), (1, 2), (2, 1), (0, 2), (2, 0))
  var bicycle = Bicycle { across: F64(from) }

  // She's on the next track once she feels no other.
  while (bicycle.across - F64(from)).abs() < 0.95 {
    bicycle.speed = speed
    bicycle.roll(Road(:lane), Controls { track: picked })
    expect bicycle.distance < 0.6
  }

  expect bicycle.distance >= 0.25
  expect bicycle.nearest_track() == from + (picked - from).clamp(-1, 1)
}

// These figures are from before steering depended on her speed at all.
test "from 1 m/s up, steering and the lump's knocks are at full strength" {
  var ride = Ride(Road(:boardwalk)), total_across = 0.0
  while ride.meters_to_go() > 1 {
    is_pedaling = ride.rig.bicycle.speed < 1.3 or ride.seconds() / 4 % 2 == 0
    track = if ride.seconds() < 1 { 1 } else { [0, 2, 1, 2, 0, 1][ride.ticks / 150 % 6] }
    ride.tick(Controls { is_pedaling, track })
    expect ride.seconds() < 1 or ride.rig.bicycle.speed >= 1.0
    total_across += ride.rig.bicycle.across
  }

  expect (ride.ticks, ride.jar.cream.butter_grams(), ride.rig.eggs.whole) == (20_065, 250, 4)
  expect total_across.is_near(20_048.910_937, 1e-6)
}

test "if she stops between two tracks, she's standing off both" {
  expect [0, 1, 2].all(track => Bicycle { across: 0.8 }.is_standing_off(track))
  expect not Bicycle { across: 0.99 }.is_standing_off(1)
}
