// What a ride's controls have to leave in sight: each other, the rider and the road.
import page { Rect }
import test_tabs { BrowserTab, BoundingBox, css }
import ../art/camera { Camera, following, ground_y }
import ../rules/bicycle { wheelbase }
import ../rules/road { Road }
import ./windows { is_in_window }

// The front tire reaches 1.48 m beyond the rear hub.
pub const last_meter_in_sight = 1.48 + 7.0

// In centimeters from her rear hub, and from the middle of the road 2 m ahead of it.
pub const riders_reach = BoundingBox { x: -120.0, y: -308.0, width: 325.0, height: 396.0 }

// Where a spot on the road is on the screen, in pixels.
pub fn on_screen(camera: Camera, road: Road, distance: F64, across: F64) -> (F64, F64) {
  (x, y) = (distance * 100.0, ground_y(road, distance, across))
  ((x - camera.left) * camera.scale, (y - camera.top) * camera.scale)
}

pub fn clearing_in(tab: BrowserTab) -> Rect {
  box = tab.bounding_box(css(".clearing"))
  Rect { x: box.x, y: box.y, width: box.width, height: box.height }
}

// The part of the screen that she can be in, on any track, hill or bump.
pub fn riders_box(tab: BrowserTab, width: Int, height: Int) -> BoundingBox {
  road = Road(:wood)
  camera = following(F64(width), F64(height), clearing_in(tab), road, 0.0)
  BoundingBox {
    x: on_screen(camera, road, 0.0, 1.0).0 + riders_reach.x * camera.scale,
    y: on_screen(camera, road, 2.0, 1.0).1 + riders_reach.y * camera.scale,
    width: riders_reach.width * camera.scale,
    height: riders_reach.height * camera.scale,
  }
}

// Every control is whole, and clear of the others, the rider, and an upright screen's 7 m of road.
pub fn expect_nothing_is_covered(tab: BrowserTab, width: Int, height: Int) {
  boxes = tab.bounding_boxes(css(".pad, .panel, .coach, .tools, .second-try"))
  rider = riders_box(tab, width, height)
  for index, box in boxes {
    expect boxes[..index].all(other => not other.overlaps(box))
    expect is_in_window(box, width, height) and not box.overlaps(rider)
  }

  if height > width { expect_7_meters_are_uncovered(tab, width, height) }
}

// Oak Hollow's hills are the steepest, so its tracks go highest and lowest on the screen.
fn expect_7_meters_are_uncovered(tab: BrowserTab, width: Int, height: Int) {
  covers = tab.bounding_boxes(css(".pad, .panel, .coach, .tools"))
  (road, clearing) = (Road(:wood), clearing_in(tab))
  for meter in 0..180 {
    camera = following(F64(width), F64(height), clearing, road, F64(meter))
    for ahead in [0.0, 4.0, last_meter_in_sight] {
      (_, far_edge) = on_screen(camera, road, F64(meter) + ahead, -0.5)
      (_, near_edge) = on_screen(camera, road, F64(meter) + ahead, 2.5)
      expect covers.all(box => box.y + box.height < far_edge or box.y > near_edge)
    }
  }
}

// This is the road from her front hub to the edge of the screen, whichever way up that is.
pub fn expect_second_try_is_above_the_road(tab: BrowserTab, width: Int, height: Int) {
  box = tab.bounding_box(css(".second-try"))
  (road, clearing) = (Road(:wood), clearing_in(tab))
  for meter in 0..180 {
    camera = following(F64(width), F64(height), clearing, road, F64(meter))
    for step in 0..100 {
      distance = F64(meter) + wheelbase + 0.2 * F64(step)
      (x, far_edge) = on_screen(camera, road, distance, -0.5)
      expect not (box.x <= x <= box.x + box.width) or box.y + box.height < far_edge
    }
  }
}
