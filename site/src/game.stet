// The ride that's under way, and the clock that drives it.
import ./art/exclamations { Exclamations }
import ./controls
import ./records
import ./rules/happenings { watch_tick }
import ./rules/market { delivery_of }
import ./rules/ride { Ride }
import ./rules/ticks { tick_seconds }
import ./sounds
import ./speaker { Speaker }
import ./rules/road { Road, Track }

// After a stall that's longer than this, the ride loses time rather than leaping ahead.
const longest_frame_seconds = 0.25

pub type Phase = choosing | riding | paused | at_market

pub var phase = Phase.choosing
pub var ride = Ride(Road(:lane))
pub var shouts = Exclamations()

// She can't steer until she rolls, so meanwhile the road shows which track she has picked.
pub live marked_track: Track? = {
  track = controls.current.track
  if @phase is :riding | :paused and @ride.bicycle.is_standing_off(track) { track } else { none }
}

// Puts a fresh jar and basket at the start of a road.
pub fn look_down(road: Road) {
  @ride = Ride(road)
  @shouts = Exclamations()
}

pub fn set_off(road: Road) {
  look_down(road)
  controls.reset()
  Speaker.wake()
  @phase = :riding
}

// A key that's let go in a dialog or in another window is never reported, so this forgets them all.
pub fn pause() {
  controls.release_all()
  if @phase == :riding { @phase = :paused }
}

pub fn resume() {
  if @phase == :paused { @phase = :riding }
}

pub fn go_back_to_dairy() {
  look_down(@ride.road)
  @phase = :choosing
}

task run_ride {
  run while @phase == :riding

  var last_frame = await Window.next_frame(), owed_seconds = 0.0
  while not @ride.has_arrived() {
    now = await Window.next_frame()
    owed_seconds += min((now - last_frame) / 1000.0, longest_frame_seconds)
    last_frame = now
    while owed_seconds >= tick_seconds and not @ride.has_arrived() {
      owed_seconds -= tick_seconds
      tick()
    }
  }

  @phase = :at_market
  records.enter(@ride.road.country, delivery_of(@ride))
}

fn tick() {
  asked = controls.current
  for happening in watch_tick(edit @ride, asked) {
    @shouts.react(happening, @ride.ticks)
    sounds.play(happening)
  }
}

task pause_on_leaving {
  loop {
    await Window.wait_for(["blur", "visibilitychange"])
    pause()
  }
}
