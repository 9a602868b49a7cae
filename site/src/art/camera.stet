// Which part of the world is on the screen. The world is drawn in centimeters, with y pointing
// down.
import ../rules/road { Road }
import ./pen { Pen, Placing }

// How much lower on the screen each track is than the one behind it.
pub const track_depth = 46.0

// `scale` is in pixels to the centimeter.
pub data Camera { left: F64, top: F64, right: F64, bottom: F64, scale: F64 }

// An upright screen is this wide, which leaves a little over 7 m beyond the front wheel.
const upright_width = 960.0
const upright_room_behind = 94.0

// On an upright screen, the map and the pads need this many pixels below the middle of the road.
const room_for_thumbs = 245.0

// The rider stays near the left, so that most of the screen shows what's coming. The screen's size
// is in pixels.
pub fn following(screen_width: F64, screen_height: F64, road: Road, distance: F64) -> Camera {
  is_upright = screen_height > screen_width
  least_width = if is_upright { upright_width } else { 680.0 }
  scale = min(screen_height / 700.0, screen_width / least_width)
  (width, height) = (screen_width / scale, screen_height / scale)
  left = distance * 100.0 - (if is_upright { upright_room_behind } else { width * 0.3 - 110.0 })
  top = -road.elevation(distance + 2.0) * 100.0 - road_level(width, height, scale) + track_depth
  Camera { left, top, right: left + width, bottom: top + height, scale }
}

// How far down the screen the road is.
fn road_level(width: F64, height: F64, scale: F64) -> F64 {
  if height > width { min(height * 0.62, height - room_for_thumbs / scale) } else { height * 0.7 }
}

pub fn ground_y(road: Road, distance: F64, across: F64) -> F64 {
  across * track_depth - road.elevation(distance) * 100.0
}

// The camera for a layer that passes at `pace` times the speed of the road. Its y is 0 at the
// horizon.
pub fn Camera.distant(self, pace: F64) -> Camera {
  (left, height) = (@left * pace, @bottom - @top)
  top = 130.0 - road_level(@right - @left, height, @scale)
  Camera { left, top, right: left + @right - @left, bottom: top + height, scale: @scale }
}

pub fn Camera.shoot(self, pen: Pen, draw: fn()) {
  pen.place(Placing { x: -@left * @scale, y: -@top * @scale, scale: @scale }, draw)
}

// Calls `draw` with the number and the x of each of a row of things that's on or near the screen.
pub fn Camera.along(self, spacing: F64, draw: fn(Int, F64)) {
  first = (@left / spacing).floor().to_int_clamped() - 1
  last = (@right / spacing).ceil().to_int_clamped() + 1
  for index in first..=last { draw(index, F64(index) * spacing) }
}
