import ../helpers/riders { all_roads }
import ./bicycle { Controls, Lean }
import ./ride { Ride }
import ./road { Road }
import ./ticks { ticks_per_second }

fn after_a_tick(front: End) -> Basket {
  var basket = Basket {}
  basket.follow(front)
  basket
}

test "a drop jolts the basket as hard as a lift" {
  direction = each(1.0, -1.0)

  // These pull it at 29.5, 30 and 35 m/s², which are 3.01, 3.06 and 3.57 G.
  expect after_a_tick(End { height: direction * 0.0118 }).jolt == 30
  expect after_a_tick(End { height: direction * 0.012 }).jolt == 31
  expect after_a_tick(End { climb: direction * 0.5 }).jolt == 36
}

test "a blow to the wheel is no jolt until it moves the basket" {
  expect after_a_tick(End { acceleration: 90.0, ground: 0.1 }).jolt == 0
}

test "all through a ride, the jolt is what the basket's heights say that it is" {
  var ride = Ride(all_roads[each(0..21)])
  controls = Controls { is_pedaling: true, lean: each(Lean.back, Lean.upright, Lean.forward) }
  var last_rise = 0.0, hardest_drop = 0.0, hardest_lift = 0.0
  while not ride.has_arrived() {
    height = ride.rig.basket.height
    ride.tick(controls)
    rise = ride.rig.basket.height - height
    gravities = (rise - last_rise) / tick_seconds / tick_seconds / 9.8
    expect (F64(ride.rig.basket.jolt) / 10.0).is_near(gravities.abs(), 0.050_001)

    // This is far inside the speeds that the claim about the jolt covers.
    expect ride.rig.basket.climb.abs() < 5.0
    last_rise = rise
    hardest_drop = min(hardest_drop, gravities)
    hardest_lift = max(hardest_lift, gravities)
  }

  expect hardest_drop < -0.5 and hardest_lift > 1.0
}

test "the basket is jolted by the front wheel, before the rear one meets the bump" {
  var ride = Ride(Road(:wood))
  while ride.rig.bicycle.rear.ground == 0.0 { ride.tick(Controls { is_pedaling: true, track: 0 }) }
  expect ride.rig.basket.needle > 10 and ride.rig.bicycle.rear.height < 0.001
}

test "the needle rests on a jolt for half a second, and then sinks to nothing" {
  var basket = after_a_tick(End { height: 0.012 })
  var readings = List<Int>()
  for _ in 0..2 * ticks_per_second {
    // A handlebar that keeps pace with the basket doesn't jolt it.
    handlebar = End { height: basket.height, climb: basket.climb }
    basket.follow(handlebar)
    readings.push(basket.needle)
  }

  expect readings.count(needle => needle == 31) == ticks_per_second / 2
  expect readings.last() == 0
}
