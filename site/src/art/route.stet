// A map of the whole road, so that the player can plan which track to take.
import ../rules/ride { Ride }
import ../rules/road { Road, Track, track_count }
import ../rules/surface { patch_length }
import ./palette { red, surface_color }
import ./pen { Pen }

pub fn draw_map(pen: Pen, road: Road) {
  row_height = pen.height / F64(track_count)
  pen.box(0.0, 0.0, pen.width, pen.height, surface_color(:smooth), corner: 6.0)
  for track in 0..track_count {
    patches = road.patches(track)
    width = pen.width / F64(patches.size)
    for index, patch in patches {
      if patch == :smooth { continue }
      (x, y) = ((F64(index) * width).floor(), F64(track) * row_height + 1.0)
      pen.box(x, y, width.ceil(), row_height - 2.0, surface_color(patch))
    }
  }
}

// The same map, for a screen reader.
pub fn describe_map(road: Road) -> Text {
  var description = "A map of {road.country.title}."
  for track, name in ["Top", "Middle", "Bottom"] {
    description.add(" {name} track: {describe_bumps(road, track)}.")
  }

  description
}

fn describe_bumps(road: Road, track: Track) -> Text {
  patches = road.patches(track)
  var stretches = List<Text>(), start = 0
  for index, patch in patches {
    if patches.get(index + 1) == patch { continue }
    (from, to) = (F64(start) * patch_length, F64(index + 1) * patch_length)
    if patch != :smooth {
      stretches.push("{patch.name} {from.to_fixed(0)} to {to.to_fixed(0)} m")
    }

    start = index + 1
  }

  stretches.join(", ")
}

pub fn draw_progress(pen: Pen, ride: Ride) {
  draw_map(pen, ride.road)
  x = pen.width * ride.rig.bicycle.distance / ride.road.length()
  y = pen.height * (ride.rig.bicycle.across + 0.5) / F64(track_count)
  pen.box(0.0, 0.0, x, pen.height, "#fffaeeaa")
  pen.disc(x, y, pen.height / 5.0, "#ffffff")
  pen.disc(x, y, pen.height / 7.0, red)
}
