// The whole picture of a ride, from the back to the front.
import page { Rect }
import ../rules/orders { Day }
import ../rules/ride { Ride }
import ../rules/road { Road, Track }
import ./buildings
import ./camera { Camera, following, ground_y }
import ./customers
import ./cyclist
import ./exclamations { Exclamations }
import ./landscape
import ./pen { Pen, Placing }
import ./roadway

// `day` is the order's, if she has one. `seconds` moves the things that have nothing to do with the
// ride, such as the mill's sails.
pub fn draw(
  pen: Pen,
  clearing: Rect?,
  ride: Ride,
  day: Day?,
  marked: Track?,
  shouts: Exclamations,
  seconds: F64,
) {
  camera = following(pen.width, pen.height, clearing, ride.road, ride.rig.bicycle.distance)
  landscape.draw(pen, camera, ride.road, seconds)
  camera.shoot(pen, () => {
    roadway.draw(pen, camera, ride.road)
    draw_ends_of_road(pen, camera, ride.road, day, seconds)
    if marked is some(track) {
      roadway.draw_mark(pen, ride.road, track, ride.rig.bicycle.distance)
    }

    cyclist.draw(pen, ride)
    (distance, across) = (ride.rig.bicycle.distance, ride.rig.bicycle.across)
    rear_wheel = Placing { x: distance * 100.0, y: ground_y(ride.road, distance, across) }
    pen.place(rear_wheel, () => shouts.draw(pen, ride.ticks))
  })
}

fn draw_ends_of_road(pen: Pen, camera: Camera, road: Road, day: Day?, seconds: F64) {
  if camera.left < 100.0 {
    pen.place(roadside(road, 0.0), () => buildings.draw_dairy(pen))
  }

  if camera.right > road.length() * 100.0 {
    pen.place(Placing { ..roadside(road, road.length() + 2.0), scale: 0.75 }, () => {
      buildings.draw_stall(pen, () => customers.draw(pen, day, 0.0, seconds))
    })
  }
}

fn roadside(road: Road, distance: F64) -> Placing {
  Placing { x: distance * 100.0, y: ground_y(road, distance, -0.7), turn: -road.slope(distance) }
}
