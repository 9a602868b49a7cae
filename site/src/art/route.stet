// A map of the whole road, so that the player can plan which track to take.
import ../rules/ride { Ride }
import ../rules/road { Road, track_count }
import ./palette { surface_color }
import ./pen { Pen }

pub fn draw_map(pen: Pen, road: Road) {
  row_height = pen.height / F64(track_count)
  pen.box(0.0, 0.0, pen.width, pen.height, surface_color(:smooth), corner: 6.0)
  for track in 0..track_count {
    patches = road.patches(track)
    width = pen.width / F64(patches.size)
    for index, patch in patches {
      if patch == :smooth { continue }
      (x, y) = ((F64(index) * width).floor(), F64(track) * row_height + 1.0)
      pen.box(x, y, width.ceil(), row_height - 2.0, surface_color(patch))
    }
  }
}

pub fn draw_progress(pen: Pen, ride: Ride) {
  draw_map(pen, ride.road)
  x = pen.width * ride.bicycle.distance / ride.road.length()
  y = pen.height * (ride.bicycle.across + 0.5) / F64(track_count)
  pen.box(0.0, 0.0, x, pen.height, "#fffaeeaa")
  pen.disc(x, y, pen.height / 5.0, "#ffffff")
  pen.disc(x, y, pen.height / 7.0, "#b8382e")
}
