// The ride that's under way, and the clock that drives it.
import ./art/exclamations { Exclamations }
import ./controls
import ./records
import ./rules/market { bell_seconds, delivery_of }
import ./rules/orders { Order, Week }
import ./rules/outing { Outing }
import ./rules/ticks { tick_seconds }
import ./sounds
import ./speaker { Speaker }
import ./rules/road { Road, Track }

// If a frame takes longer than this, the ride loses time rather than leaping ahead.
const longest_frame_seconds = 0.25

pub type Phase = choosing | in_book | riding | paused | at_market

pub var phase = Phase.choosing
pub var outing = Outing(Road(:lane))
pub live ride = @outing.ride
pub var shouts = Exclamations()

// This is none in an ordinary ride.
pub var order: Order? = none
pub live bell = @order.map(taken => taken.bell()) else bell_seconds

// The book lies open at this week.
pub var week: Week = 1

// She can't steer until she rolls, so meanwhile the road shows which track she has picked.
pub live marked_track: Track? = {
  track = controls.current.track
  is_under_way = @phase is :riding | :paused
  if is_under_way and @ride.rig.bicycle.is_standing_off(track) { track } else { none }
}

// Puts a fresh jar and basket at the start of a road.
pub fn look_down(road: Road) {
  @outing = Outing(road)
  @shouts = Exclamations()
}

pub fn set_off(road: Road) {
  @order = none
  begin(road)
}

pub fn take_order(taken: Order) {
  if not records.book.is_open(taken.week) { return }
  @order = taken
  begin(taken.road())
}

pub fn start_again() { begin(@ride.road) }

fn begin(road: Road) {
  look_down(road)
  controls.reset()
  Speaker.wake()
  @phase = :riding
}

// A key that's let go in a dialog or in another window is never reported, so this forgets them all.
pub fn pause() {
  controls.release_all()
  if @phase == :riding { @phase = :paused }
}

pub fn resume() {
  if @phase == :paused { @phase = :riding }
}

pub fn take_second_try() {
  if @phase != :riding { return }
  track = @outing.take_second_try() else return
  controls.pick(track)
  @shouts = Exclamations()
}

pub fn go_back_to_dairy() {
  look_down(Road(@ride.road.country))
  @phase = :choosing
}

pub fn open_book(at: Week) {
  look_down(@ride.road)
  @week = at
  @phase = :in_book
}

task run_ride {
  run while @phase == :riding

  var last_frame = await Window.next_frame(), owed_seconds = 0.0
  while not @ride.has_arrived() {
    now = await Window.next_frame()
    owed_seconds += min((now - last_frame) / 1000.0, longest_frame_seconds)
    last_frame = now
    while owed_seconds >= tick_seconds and not @ride.has_arrived() {
      owed_seconds -= tick_seconds
      tick()
    }
  }

  @phase = :at_market
  if @order is some(order) {
    records.enter_order(order, delivery_of(@ride))
  } else {
    records.enter_on_road(@ride.road.country, delivery_of(@ride))
  }
}

fn tick() {
  (asked, bell_at) = (controls.current, @bell)
  for happening in @outing.tick(asked, bell_at) {
    @shouts.react(happening, @ride.ticks)
    sounds.play(happening)
  }
}

task pause_on_leaving {
  loop {
    await Window.wait_for(["blur", "visibilitychange"])
    pause()
  }
}
