// The roads to market, through three countries. The rougher a country is, the shorter its roads
// are.
import ./maps { boardwalk_maps, lane_maps, wood_maps }
import ./surface { Surface, patch_length }

// A road has three tracks side by side. Track 0 is the far one, at the top of the screen.
pub const track_count = 3
pub type Track = Int where 0 <= it < track_count

pub table Country | title: Str       | advice: Str                         | hill_height: F64 {
  lane            | "Dairy Lane"     | "The long way, over kindly cobbles" | 0.35
  boardwalk       | "Mill Boardwalk" | "Loose planks along the river"      | 0.15
  wood            | "Oak Hollow"     | "The short cut. Mind the roots"     | 0.6
}

// Which of a country's maps says where the bumps are.
pub type Layout = Int where 0 <= it <= 6

// A road takes its name, its hills and its scenery from its country.
pub data Road { country: Country, layout: Layout }

// This is the country's ordinary road.
pub fn Road.new(country: Country) -> Road { Road { country, layout: 0 } }

pub fn Road.patches(self, track: Track) -> [Surface] {
  match @country {
    :lane => lane_maps[@layout][track]
    :boardwalk => boardwalk_maps[@layout][track]
    :wood => wood_maps[@layout][track]
  }
}

pub fn Road.length(self) -> F64 { F64(@patches(0).size) * patch_length }

// The ground is smooth beyond both ends of the road.
pub fn Road.surface(self, track: Track, distance: F64) -> Surface {
  @patches(track).get((distance / patch_length).floor().to_int_clamped()) else :smooth
}

// A wheel that's this near a track's middle feels no other track. Steering overshoots by less, so
// it doesn't bring her the bumps of the track beyond.
pub const track_margin = 0.05

// Whether a wheel is on a smooth track, or between two of them. A track takes in the steering's
// overshoot on either side.
pub fn Road.is_smooth_under(self, across: F64, distance: F64) -> Bool {
  far = @surface(0, distance) == :smooth
  middle = @surface(1, distance) == :smooth
  near = @surface(2, distance) == :smooth
  (far or across >= 0.96)
    and (middle or across <= 0.04 or across >= 1.96)
    and (near or across <= 1.04)
    and -1.0 <= across <= 3.0
}

// The height of the bumps under a wheel. `across` is a track's number, or lies between two.
pub fn Road.height_under_wheel(self, across: F64, distance: F64) -> F64 {
  claim if @is_smooth_under(across, distance) { identical(result, 0.0) }

  far = across.floor().to_int_clamped(0, track_count - 2)
  far_height = @surface(far, distance).height(distance)
  near_height = @surface(far + 1, distance).height(distance)
  nearness = (across - F64(far) - track_margin) / (1.0 - 2.0 * track_margin)
  if nearness <= 0.0 { return far_height }
  if nearness >= 1.0 { return near_height }
  far_height * (1.0 - nearness) + near_height * nearness
}

const meters_per_radian = 8.0

// Hills change the bicycle's speed, but are too gentle to shake anything.
pub fn Road.elevation(self, distance: F64) -> F64 {
  @country.hill_height * (1.0 - (distance / meters_per_radian).cos())
}

pub fn Road.slope(self, distance: F64) -> F64 {
  @country.hill_height * (distance / meters_per_radian).sin() / meters_per_radian
}
