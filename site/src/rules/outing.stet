// A ride together with its one second try.
import ./bicycle { Controls }
import ./happenings { Happening, watch_tick }
import ./ride { Ride, Snapshot }
import ./road { Road, Track }
import ./ticks { ticks_per_second }

// A second try goes back to this long before a break, and is on offer for this long after it.
const ticks_before_break = 2 * ticks_per_second
const ticks_on_offer = 3 * ticks_per_second

// How she was as a tick began, and the track that she had picked.
pub data Waypoint { snapshot: Snapshot, track: Track }

data Break { ticks: Size, way_back: Waypoint }

pub type Outing {
  pub readonly ride: Ride,
  // This has a waypoint for each tick of the last two seconds, with the oldest first.
  recent: Deque<Waypoint> = Deque(),
  latest_break: Break? = none,
  // This is what the clock said when she took her second try.
  pub readonly taken_at: Size? = none,
}
  // A ride has at most one second try: only that brings back an egg, and it's never forgotten.
  claim every method {
    if old @taken_at is not none { @taken_at == old @taken_at }
  }
  claim every method {
    if @ride.rig.eggs.whole > old @ride.rig.eggs.whole {
      old @taken_at is none and @taken_at is not none
    }
  }
  // It never wins back any time, and never turns the cream back.
  claim every method { @ride.ticks >= old @ride.ticks }
  claim every method { Int(@ride.jar.cream.stage) >= Int(old @ride.jar.cream.stage) }
  claim every method {
    @ride.jar.cream.butter_grams() >= old @ride.jar.cream.butter_grams()
  }
  // The way back is to two seconds before the break. The claims in this file spell out two seconds
  // as 480 ticks and three as 720, so that a slip in the code's constants can't change them too.
  claim if @latest_break is some(latest) {
    latest.ticks <= @ride.ticks and latest.way_back.snapshot.ticks == max(latest.ticks - 480, 0)
  }
  claim if @ride.ticks > 0 {
    @recent.size == min(@ride.ticks, 480) and every index in 0..@recent.size {
      @recent[index].snapshot.ticks == @ride.ticks - @recent.size + index
    }
  }
  // Until it's taken, going back loses no egg, and saves the one that broke.
  claim if @taken_at is none {
    every index in 0..@recent.size {
      @recent[index].snapshot.rig.eggs.whole >= @ride.rig.eggs.whole
    }
  }
  claim if @taken_at is none and @latest_break is some(latest) {
    latest.way_back.snapshot.rig.eggs.whole > @ride.rig.eggs.whole
  }

pub fn Outing.new(road: Road) -> Outing {
  claim identical(result.ride, Ride(road))
  claim result.latest_break is none and result.taken_at is none

  Outing { ride: Ride(road) }
}

// Where a second try would put her, if one is on offer.
pub fn Outing.offer(self) -> Waypoint? {
  spec is_recent = @latest_break is some(broke) and @ride.ticks < broke.ticks + 720
  claim (result is not none) == (is_recent and @taken_at is none and not @ride.has_arrived())
  claim result is none or identical(result, @latest_break?.way_back)

  latest = try @latest_break
  is_over = @ride.ticks - latest.ticks >= ticks_on_offer or @ride.has_arrived()
  if is_over or @taken_at is not none { none } else { latest.way_back }
}

// Passes one tick of the ride, and says what happened in it. The bell rings at `bell` seconds.
pub fn Outing.tick(edit self, controls: Controls, bell: Int) -> List<Happening> {
  // The ride goes just as it would if there were no second try.
  claim if (old @ride).after_tick(controls) returns plain { identical(@ride, plain) }
  claim @taken_at == old @taken_at

  // The newest waypoint is how she was, and the others that are kept don't change.
  claim @recent.last() is some(newest)
    and (old @ride).is_as_in(newest.snapshot)
    and newest.track == controls.track
  claim every age in 2..=@recent.size {
    identical(@recent[@recent.size - age], (old @recent)[old @recent.size + 1 - age])
  }

  // Each break, and nothing else, makes a new offer.
  claim if @ride.rig.eggs.whole < old @ride.rig.eggs.whole {
    identical(@latest_break, some(Break { ticks: @ride.ticks, way_back: @recent[0] }))
  } else {
    identical(@latest_break, old @latest_break)
  }

  // Waiting for the clock to start takes no time.
  if @ride.ticks == 0 { @recent.clear() }
  if @recent.size == ticks_before_break { @recent.pop_front() }
  @recent.push_back(Waypoint { snapshot: @ride.snapshot(), track: controls.track })

  eggs_before = @ride.rig.eggs.whole
  happened = watch_tick(edit @ride, controls, bell)
  if @ride.rig.eggs.whole < eggs_before {
    @latest_break = Break { ticks: @ride.ticks, way_back: @recent[0] }
  }

  happened
}

// Returns the track that she had picked then, or none if nothing is on offer.
pub fn Outing.take_second_try(edit self) -> Track? {
  claim result == (old @offer())?.track
  claim @ride.ticks == old @ride.ticks and identical(@ride.jar, old @ride.jar)
  claim if old @offer() is some(offered) {
    @ride.is_as_in(offered.snapshot) and @ride.rig.eggs.whole > old @ride.rig.eggs.whole
  } else {
    identical(self, old self)
  }

  way_back = try @offer()
  @ride.go_back_to(way_back.snapshot)
  @taken_at = @ride.ticks
  way_back.track
}
