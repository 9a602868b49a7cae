// Which part of the world is on the screen. The world is drawn in centimeters, with y pointing
// down.
import page { Rect }
import ../rules/road { Road }
import ./pen { Pen, Placing }

// How much lower on the screen each track is than the one behind it.
pub const track_depth = 46.0

// `scale` is in pixels to the centimeter, and `road_level` is how far down the screen the road is.
pub data Camera { left: F64, top: F64, right: F64, bottom: F64, scale: F64, road_level: F64 }

// An upright screen is this wide, which leaves a little over 7 m beyond the front wheel.
const upright_width = 960.0
const upright_room_behind = 94.0

// A screen on its side is at least this wide, and any screen is at least this high.
const sideways_width = 680.0
const least_height = 700.0

// On its side, her rear hub is this far behind a spot that's this share of the way across.
const sideways_setback = 110.0
const sideways_share = 0.3

// How far the rider gets ahead of her rear hub, and above and below the middle of the road, on any
// track and in any bounce.
const reach_ahead = 205.0
const reach_above = 310.0
const reach_below = 90.0

// An upright screen also keeps its 7 m of road in sight, which can be downhill.
const upright_reach_below = 120.0

// Only a window that's too small for the game leaves her fewer pixels than this.
const least_clearing = 100.0

// The rider stays near the left, so that most of the screen shows what's coming. She also stays
// between the top and the bottom of `clearing`, which a ride's controls leave free, and the scene
// shrinks if that takes it. The screen's size is in pixels.
pub fn following(
  screen_width: F64,
  screen_height: F64,
  clearing: Rect?,
  road: Road,
  distance: F64,
) -> Camera {
  is_upright = screen_height > screen_width
  least_width = if is_upright { upright_width } else { sideways_width }
  var scale = min(screen_height / least_height, screen_width / least_width)
  var level = screen_height * (if is_upright { 0.62 } else { 0.7 })
  if clearing is some(room) and room.height >= least_clearing {
    below = if is_upright { upright_reach_below } else { reach_below }
    scale = min(scale, room.height / (reach_above + below))
    level = min(max(level, room.y + reach_above * scale), room.y + room.height - below * scale)
  }

  (width, height, road_level) = (screen_width / scale, screen_height / scale, level / scale)
  behind = if is_upright { upright_room_behind } else { width * sideways_share - sideways_setback }
  left = distance * 100.0 - behind
  top = -road.elevation(distance + 2.0) * 100.0 - road_level + track_depth
  Camera { left, top, right: left + width, bottom: top + height, scale, road_level }
}

// A distance from the left of the screen, which is the sum of two percentages.
pub data Offset { of_width: F64, of_height: F64 }

// `following` keeps all of the rider to the left of this, so a ride's controls can go beyond it.
pub fn past_rider(is_upright: Bool) -> Offset {
  if is_upright {
    share = (upright_room_behind + reach_ahead) / upright_width
    return Offset { of_width: (100.0 * share).ceil(), of_height: 0.0 }
  }

  share = (reach_ahead - sideways_setback) / least_height
  Offset { of_width: 100.0 * sideways_share, of_height: (100.0 * share).ceil() }
}

pub fn ground_y(road: Road, distance: F64, across: F64) -> F64 {
  across * track_depth - road.elevation(distance) * 100.0
}

// The camera for a layer that passes at `pace` times the speed of the road. Its y is 0 at the
// horizon.
pub fn Camera.distant(self, pace: F64) -> Camera {
  (left, height) = (@left * pace, @bottom - @top)
  top = 130.0 - @road_level
  Camera { ..self, left, top, right: left + @right - @left, bottom: top + height }
}

pub fn Camera.shoot(self, pen: Pen, draw: fn()) {
  pen.place(Placing { x: -@left * @scale, y: -@top * @scale, scale: @scale }, draw)
}

// Calls `draw` with the number and the x of each of a row of things that's on or near the screen.
pub fn Camera.along(self, spacing: F64, draw: fn(Int, F64)) {
  first = (@left / spacing).floor().to_int_clamped() - 1
  last = (@right / spacing).ceil().to_int_clamped() + 1
  for index in first..=last { draw(index, F64(index) * spacing) }
}
