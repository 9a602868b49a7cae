// Riders for the tests, each with a plan that a person might have.
import ../rules/bicycle { Controls, Lean, wheelbase }
import ../rules/ride { Ride }
import ../rules/road { Country, Road, Track, track_count }
import ../rules/surface { Surface }
import ../rules/ticks { ticks_per_second }

pub const all_roads =
  Country.all.flat_map(country => List.filled_by(7, layout => Road { country, layout }))

// A rider makes up her mind four times a second.
pub const ticks_per_choice = ticks_per_second / 4

pub fn ride_to_market(road: Road, choose: fn(Ride) -> Controls) -> Ride {
  var ride = Ride(road), controls = Controls {}
  while not ride.has_arrived() {
    expect ride.ticks < 300 * ticks_per_second
    if ride.ticks % ticks_per_choice == 0 { controls = choose(ride) }
    ride.tick(controls)
  }

  ride
}

// She seeks bumps until the butter is all gathered, and then avoids them.
pub fn skillful(ride: Ride) -> Controls {
  wants_bumps = ride.jar.cream.butter_grams() < 250
  here = ride.rig.bicycle.nearest_track()
  var track = here
  for other in max(here - 1, 0)..min(here + 2, track_count) {
    gain = rough_meters(ride, other) - rough_meters(ride, track)
    if (if wants_bumps { gain } else { -gain }) > 2 { track = other }
  }

  worst = (ahead(ride, track, 4) + ahead(ride, here, 4)).max_by(surface => Int(surface))
  Controls { is_pedaling: true, lean: lean_for(worst else :smooth), track }
}

table lean_for(surface: Surface) -> Lean {
  :smooth           => :forward
  :cobbles          => :upright
  :planks or :roots => :back
}

fn rough_meters(ride: Ride, track: Track) -> Int {
  ahead(ride, track, 9).count(surface => surface != :smooth)
}

// The surface at each of the next meters of a track.
fn ahead(ride: Ride, track: Track, meters: Size) -> List<Surface> {
  List.filled_by(meters, meter => ride.road.surface(track, ride.rig.bicycle.distance + F64(meter)))
}
