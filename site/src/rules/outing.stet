// A ride together with its one second try.
import ./bicycle { Controls }
import ./happenings { Happening, watch_tick }
import ./market { bell_seconds }
import ./ride { Ride, Snapshot }
import ./road { Road, Track }
import ./ticks { ticks_per_second }

// A second try goes back to this long before a break, and is on offer for this long after it.
const ticks_before_break = 2 * ticks_per_second
const ticks_on_offer = 3 * ticks_per_second

// How she was as a tick began, and the track that she had picked.
pub data Waypoint { snapshot: Snapshot, track: Track }

data Break { ticks: Size, way_back: Waypoint }

pub type Outing {
  pub readonly ride: Ride,
  // This has a waypoint for each tick of the last two seconds, with the oldest first.
  recent: Deque<Waypoint> = Deque(),
  latest_break: Break? = none,
  // This is what the clock said when she took her second try.
  pub readonly taken_at: Size? = none,
}

pub fn Outing.new(road: Road) -> Outing { Outing { ride: Ride(road) } }

// Where a second try would put her, if one is on offer.
pub fn Outing.offer(self) -> Waypoint? {
  latest = try @latest_break
  is_over = @ride.ticks - latest.ticks >= ticks_on_offer or @ride.has_arrived()
  if is_over or @taken_at is not none { none } else { latest.way_back }
}

// Passes one tick of the ride, and says what happened in it.
pub fn Outing.tick(edit self, controls: Controls, bell: Int = bell_seconds) -> List<Happening> {
  // Waiting for the clock to start takes no time.
  if @ride.ticks == 0 { @recent.clear() }
  if @recent.size == ticks_before_break { @recent.pop_front() }
  @recent.push_back(Waypoint { snapshot: @ride.snapshot(), track: controls.track })

  eggs_before = @ride.eggs.whole
  happened = watch_tick(edit @ride, controls, bell: bell)
  if @ride.eggs.whole < eggs_before {
    @latest_break = Break { ticks: @ride.ticks, way_back: @recent[0] }
  }

  happened
}

// Returns the track that she had picked then, or none if nothing is on offer.
pub fn Outing.take_second_try(edit self) -> Track? {
  way_back = try @offer()
  @ride.go_back_to(way_back.snapshot)
  @taken_at = @ride.ticks
  way_back.track
}
