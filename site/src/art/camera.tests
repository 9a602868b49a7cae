import random
import test_tabs { BrowserTab, BoundingBox, TestColor, css, wait }
import ../helpers/playing { start_ride }
import ../helpers/riders { all_roads }
import ../rules/bicycle { Controls, Lean, wheelbase }
import ../rules/ride { Ride }
import ../rules/ticks { ticks_per_second }

// The front tire reaches 1.48 m beyond the rear hub.
const last_meter_in_sight = 1.48 + 7.0

pub const upright_phones = [(320, 568), (375, 553), (360, 640), (360, 700), (390, 800), (430, 932)]

// Where a spot on the road is on the screen, in pixels.
fn on_screen(camera: Camera, road: Road, distance: F64, across: F64) -> (F64, F64) {
  (x, y) = (distance * 100.0, ground_y(road, distance, across))
  ((x - camera.left) * camera.scale, (y - camera.top) * camera.scale)
}

fn clearing_in(tab: BrowserTab) -> Rect {
  box = tab.bounding_box(css(".clearing"))
  Rect { x: box.x, y: box.y, width: box.width, height: box.height }
}

type Pixels = Int where 200 <= it <= 2000

test "any upright screen shows the jar, and 7 m beyond the front wheel" (
  road: Road,
  width: Pixels,
  extra_height: Pixels,
  room: Pixels?,
) {
  height = width + extra_height - 199
  clearing = room.map(pixels => Rect { x: 0.0, y: 0.0, width: 0.0, height: F64(pixels - 200) })
  for meter in 0..270 {
    camera = following(F64(width), F64(height), clearing, road, F64(meter))
    expect on_screen(camera, road, F64(meter) - 0.5, 1.0).0 > 0.0
    expect on_screen(camera, road, F64(meter) + last_meter_in_sight, 1.0).0 <= F64(width)
  }
}

// Oak Hollow's hills are the steepest, so its tracks go highest and lowest on the screen.
pub fn expect_road_in_sight(tab: BrowserTab, width: Int, height: Int) {
  covers = tab.bounding_boxes(css(".pad, .panel, .coach, .tools"))
  (road, clearing) = (Road(:wood), clearing_in(tab))
  for meter in 0..180 {
    camera = following(F64(width), F64(height), clearing, road, F64(meter))
    for ahead in [0.0, 4.0, last_meter_in_sight] {
      (_, far_edge) = on_screen(camera, road, F64(meter) + ahead, -0.5)
      (_, near_edge) = on_screen(camera, road, F64(meter) + ahead, 2.5)
      expect covers.all(box => box.y + box.height < far_edge or box.y > near_edge)
    }
  }
}

// In centimeters from her rear hub, and from the middle of the road 2 m ahead of it.
const riders_reach = BoundingBox { x: -120.0, y: -308.0, width: 325.0, height: 396.0 }

// These are the edges of her hat as she leans back and forward, the jar, the basket and the tires.
const riders_outline = [
  (20.0, -201.0), (65.0, -201.0), (112.0, -196.0), (-50.0, -140.0), (152.0, -112.0), (148.0, -33.0),
  (0.0, 1.0), (115.0, 1.0),
]

fn expect_within_reach(ride: Ride) {
  (road, bicycle) = (ride.road, ride.bicycle)
  rear = ground_y(road, bicycle.distance, bicycle.across)
    - 100.0 * max(bicycle.rear.height, bicycle.rear.ground)
  front = ground_y(road, bicycle.distance + wheelbase, bicycle.across)
    - 100.0 * max(bicycle.front.height, bicycle.front.ground)
  turn = (front - rear).atan2(wheelbase * 100.0)
  drop = rear - ground_y(road, bicycle.distance + 2.0, 1.0)
  for (x, y) in riders_outline {
    expect 0.0 < x * turn.cos() - y * turn.sin() - riders_reach.x < riders_reach.width
    expect 0.0 < drop + x * turn.sin() + y * turn.cos() - riders_reach.y < riders_reach.height
  }
}

test "a rider who steers and leans at random stays within her reach, on every road" {
  set_time_limit(120s)
  var rng = random.new(1)
  for road in all_roads {
    var ride = Ride(road), controls = Controls {}
    while not ride.has_arrived() {
      if ride.ticks % ticks_per_second == 0 {
        controls = Controls { is_pedaling: true, lean: Lean.all[rng.below(3)], track: rng.below(3) }
      }

      ride.tick(controls)
      expect_within_reach(ride)
    }
  }
}

test "on any screen, all of her reach is to the left of `past_rider`" (
  width: Pixels,
  height: Pixels,
) {
  camera = following(F64(width), F64(height), none, Road(:wood), 0.0)
  (front, _) = on_screen(camera, Road(:wood), (riders_reach.x + riders_reach.width) / 100.0, 1.0)
  past = past_rider(height > width)
  expect front < (past.of_width * F64(width) + past.of_height * F64(height)) / 100.0
}

expect past_rider(true) == Offset { of_width: 32.0, of_height: 0.0 }
expect past_rider(false) == Offset { of_width: 30.0, of_height: 14.0 }

// The part of the screen that she can be in, on any track, hill or bump.
pub fn riders_box(tab: BrowserTab, width: Int, height: Int) -> BoundingBox {
  road = Road(:wood)
  camera = following(F64(width), F64(height), clearing_in(tab), road, 0.0)
  BoundingBox {
    x: on_screen(camera, road, 0.0, 1.0).0 + riders_reach.x * camera.scale,
    y: on_screen(camera, road, 2.0, 1.0).1 + riders_reach.y * camera.scale,
    width: riders_reach.width * camera.scale,
    height: riders_reach.height * camera.scale,
  }
}

// The road ahead runs from her front hub to the edge of the screen, whichever way up that is.
pub fn expect_road_ahead_is_clear(tab: BrowserTab, box: BoundingBox, width: Int, height: Int) {
  (road, clearing) = (Road(:wood), clearing_in(tab))
  for meter in 0..180 {
    camera = following(F64(width), F64(height), clearing, road, F64(meter))
    for step in 0..100 {
      distance = F64(meter) + wheelbase + 0.2 * F64(step)
      (x, far_edge) = on_screen(camera, road, distance, -0.5)
      expect not (box.x <= x <= box.x + box.width) or box.y + box.height < far_edge
    }
  }
}

test "on an upright phone, nothing covers those 7 m on any hill" with test_tabs {
  tab = start_ride()
  for (width, height) in upright_phones {
    tab.resize(width, height)
    expect_road_in_sight(tab, width, height)
  }
}

test "an upright phone draws the cobbles that are 7 m ahead" with test_tabs {
  tab = start_ride(road: "Oak Hollow")
  tab.resize(390, 800)
  tab.key_down("space")

  // The near track's cobbles begin at 12 m. Unlike the dirt and the grass, they're gray.
  var ride = Ride(Road(:wood)), seen = List<Bool>()
  for _ in 0..2 {
    wait(1250ms)
    for _ in 0..ticks_per_second * 5 / 4 { ride.tick(Controls { is_pedaling: true }) }
    camera = following(390.0, 800.0, clearing_in(tab), ride.road, ride.bicycle.distance)
    (x, y) = on_screen(camera, ride.road, ride.bicycle.distance + last_meter_in_sight, 2.0)
    color = tab.color_at(css(".scene"), x, y)
    seen.push(color.r - color.b < 10)
  }

  expect 12.0 < ride.bicycle.distance + last_meter_in_sight < 15.0
  expect seen == [false, true]
}

test "where the scene makes way for the controls, the jar is drawn where the camera says"
    with test_tabs {
  tab = start_ride()
  for (width, height) in [(360, 521), (480, 320), (1024, 540)] {
    tab.resize(width, height)
    wait(250ms)
    camera = following(F64(width), F64(height), clearing_in(tab), Road(:lane), 0.0)
    expect camera != following(F64(width), F64(height), none, Road(:lane), 0.0)
    (x, y) = on_screen(camera, Road(:lane), -0.22, 1.0)
    expect tab.color_at(css(".scene"), x, y - 88.0 * camera.scale)
      == TestColor { r: 255, g: 255, b: 255, a: 255 }
  }
}
