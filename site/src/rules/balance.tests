// That every order can be filled, and that it takes some riding.
import ../helpers/plans { follow_plan }
import ../helpers/stamps { all_orders }
import ./bicycle { Controls, Lean }
import ./market { delivery_of }
import ./orders { Order }
import ./ride { Ride }
import ./road { Road, Track, track_count }
import ./ticks { ticks_per_second }

test "a rider who changes one key at most in each quarter of a second fills all 24 orders" {
  order = all_orders[each(0..24)]
  (ride, _) = follow_plan(order)
  expect order.is_filled_by(delivery_of(ride))
}

// She may take up her lean `head_start` ticks before she pedals.
fn is_filled_steadily(order: Order, lean: Lean, track: Track, head_start: Int) -> Bool {
  var ride = Ride(order.road())
  for _ in 0..head_start { ride.tick(Controls { lean, track }) }
  while not ride.has_arrived() and ride.seconds() < order.bell() {
    ride.tick(Controls { is_pedaling: true, lean, track })
  }

  ride.has_arrived() and order.is_filled_by(delivery_of(ride))
}

test "without a second try, holding the same keys down one track fills only Mondays" {
  set_time_limit(120s)
  for order in all_orders {
    if order.day == :monday {
      expect is_filled_steadily(order, :upright, 1, 0)
      continue
    }

    for track in 0..track_count {
      expect not is_filled_steadily(order, :upright, track, 0)
      for head_start in [0, ticks_per_second / 8, ticks_per_second / 2, 2 * ticks_per_second] {
        expect not is_filled_steadily(order, :back, track, head_start)
        expect not is_filled_steadily(order, :forward, track, head_start)
      }
    }
  }
}

// The share of their patches in which two roads differ, in percent.
fn difference(one: Road, other: Road) -> Int {
  patches = [0, 1, 2].flat_map(track => one.patches(track).list())
  others = [0, 1, 2].flat_map(track => other.patches(track).list())
  var different = 0
  for index, patch in patches {
    if patch != others[index] { different += 1 }
  }

  100 * different / patches.size
}

test "week 1 has the ordinary roads, and no later road is like any other" {
  for index, order in all_orders {
    road = order.road()
    expect road.country == order.day.country and road.length() == Road(road.country).length()
    if order.week == 1 {
      expect road == Road(road.country)
      continue
    }

    for earlier in all_orders[..index] {
      if earlier.day.country == road.country { expect difference(road, earlier.road()) > 40 }
    }
  }
}
