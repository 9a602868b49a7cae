// The whole picture of a ride, from the back to the front.
import ../rules/ride { Ride }
import ./camera { following }
import ./cyclist
import ./landscape
import ./pen { Pen }
import ./roadway

// `seconds` moves the things that have nothing to do with the ride, such as the mill's sails.
pub fn draw(pen: Pen, ride: Ride, seconds: F64) {
  camera = following(pen, ride.road, ride.bicycle.distance)
  landscape.draw(pen, camera, ride.road, seconds)
  camera.shoot(pen, () => {
    roadway.draw(pen, camera, ride.road)
    cyclist.draw(pen, ride)
  })
}
