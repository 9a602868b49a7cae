import random
import test_tabs { TestColor, css, wait }
import ../helpers/playing { start_ride }
import ../helpers/riders { all_roads }
import ../helpers/sightlines { clearing_in, last_meter_in_sight, on_screen, riders_reach }
import ../helpers/windows { cramped_windows }
import ../rules/bicycle { Controls, Lean, wheelbase }
import ../rules/ride { Ride }
import ../rules/ticks { ticks_per_second }

type Pixels = Int where 200 <= it <= 2000

test "any upright screen shows the jar, and 7 m beyond the front wheel" (
  road: Road,
  width: Pixels,
  extra_height: Pixels,
  room: Pixels?,
) {
  height = width + extra_height - 199
  clearing = room.map(pixels => Rect { x: 0.0, y: 0.0, width: 0.0, height: F64(pixels - 200) })
  for meter in 0..270 {
    camera = following(F64(width), F64(height), clearing, road, F64(meter))
    expect on_screen(camera, road, F64(meter) - 0.5, 1.0).0 > 0.0
    expect on_screen(camera, road, F64(meter) + last_meter_in_sight, 1.0).0 <= F64(width)
  }
}

// These are the edges of her hat as she leans back and forward, the jar, the basket and the tires.
const riders_outline = [
  (20.0, -201.0), (65.0, -201.0), (112.0, -196.0), (-50.0, -140.0), (152.0, -112.0), (148.0, -33.0),
  (0.0, 1.0), (115.0, 1.0),
]

fn expect_within_reach(ride: Ride) {
  (road, bicycle) = (ride.road, ride.rig.bicycle)
  rear = ground_y(road, bicycle.distance, bicycle.across)
    - 100.0 * max(bicycle.rear.height, bicycle.rear.ground)
  front = ground_y(road, bicycle.distance + wheelbase, bicycle.across)
    - 100.0 * max(bicycle.front.height, bicycle.front.ground)
  turn = (front - rear).atan2(wheelbase * 100.0)
  drop = rear - ground_y(road, bicycle.distance + 2.0, 1.0)
  for (x, y) in riders_outline {
    expect 0.0 < x * turn.cos() - y * turn.sin() - riders_reach.x < riders_reach.width
    expect 0.0 < drop + x * turn.sin() + y * turn.cos() - riders_reach.y < riders_reach.height
  }
}

test "a rider who steers and leans at random stays within her reach, on every road" {
  set_time_limit(120s)
  var rng = random.new(1)
  for road in all_roads {
    var ride = Ride(road), controls = Controls {}
    while not ride.has_arrived() {
      if ride.ticks % ticks_per_second == 0 {
        controls = Controls { is_pedaling: true, lean: Lean.all[rng.below(3)], track: rng.below(3) }
      }

      ride.tick(controls)
      expect_within_reach(ride)
    }
  }
}

test "on any screen, all of her reach is to the left of `past_rider`" (
  width: Pixels,
  height: Pixels,
) {
  camera = following(F64(width), F64(height), none, Road(:wood), 0.0)
  (front, _) = on_screen(camera, Road(:wood), (riders_reach.x + riders_reach.width) / 100.0, 1.0)
  past = past_rider(height > width)
  expect front < (past.of_width * F64(width) + past.of_height * F64(height)) / 100.0
}

expect past_rider(true) == Offset { of_width: 32.0, of_height: 0.0 }
expect past_rider(false) == Offset { of_width: 30.0, of_height: 14.0 }

test "an upright phone draws the cobbles that are 7 m ahead" with test_tabs {
  tab = start_ride(road: "Oak Hollow")
  tab.resize(390, 800)
  tab.key_down("space")

  // The near track's cobbles begin at 12 m. Unlike the dirt and the grass, they're gray.
  var ride = Ride(Road(:wood)), seen = List<Bool>()
  for _ in 0..2 {
    wait(1250ms)
    for _ in 0..ticks_per_second * 5 / 4 { ride.tick(Controls { is_pedaling: true }) }
    camera = following(390.0, 800.0, clearing_in(tab), ride.road, ride.rig.bicycle.distance)
    (x, y) = on_screen(camera, ride.road, ride.rig.bicycle.distance + last_meter_in_sight, 2.0)
    color = tab.color_at(css(".scene"), x, y)
    seen.push(color.r - color.b < 10)
  }

  expect 12.0 < ride.rig.bicycle.distance + last_meter_in_sight < 15.0
  expect seen == [false, true]
}

test "where the scene makes way for the controls, the jar is drawn where the camera says"
    with test_tabs {
  tab = start_ride()
  for (width, height) in cramped_windows {
    tab.resize(width, height)
    wait(250ms)
    camera = following(F64(width), F64(height), clearing_in(tab), Road(:lane), 0.0)
    expect camera != following(F64(width), F64(height), none, Road(:lane), 0.0)
    (x, y) = on_screen(camera, Road(:lane), -0.22, 1.0)
    expect tab.color_at(css(".scene"), x, y - 88.0 * camera.scale)
      == TestColor { r: 255, g: 255, b: 255, a: 255 }
  }
}
