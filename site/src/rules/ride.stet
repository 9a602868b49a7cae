// One ride from the dairy to the market. This ties the bicycle to its load, and states the game's
// rules.
import ./basket { Basket, is_true_jolt }
import ./bicycle { Bicycle, Controls, is_gentle_steering }
import ./cream { Stage }
import ./eggs { Eggs, jolt_limit }
import ./jar { Jar, micrometers_between }
import ./road { Road, Track }
import ./ticks { ticks_per_second }
import ./trace { Bookmark, Sample, Trace }
import ./vector { Vector }

// The bicycle with its basket of eggs, which is what a second try puts back. The jar is no part of
// it, since the cream never goes back. A basket that was left behind would be jolted to catch up.
pub type Rig {
  pub readonly bicycle: Bicycle = Bicycle {},
  pub readonly basket: Basket = Basket {},
  pub readonly eggs: Eggs = Eggs(),
  // This is how she was leaning when the latest egg broke.
  pub readonly lean_at_break: F64 = 0.0,
}
  // The gauge goes on warning long enough to be seen: for half a second after a break, which is
  // until a quarter of a second of the sparing is left.
  claim if @eggs.settling_ticks > ticks_per_second / 4 { @basket.needle > jolt_limit }
  // The two countdowns keep step, which carries that from one tick to the next.
  claim @eggs.settling_ticks <= @basket.warning_ticks + ticks_per_second / 4
  // However the lump knocks her about, she's between the verges, on one of the three tracks.
  claim -0.49 <= @bicycle.across <= 2.49

pub type Ride {
  pub readonly road: Road,
  // The clock starts when the bicycle first moves.
  pub readonly ticks: Size = 0,
  pub readonly rig: Rig = Rig {},
  pub readonly jar: Jar = Jar(),
  pub readonly trace: Trace = Trace(),
  // This is how the lump struck the glass in the latest tick.
  pub readonly knock: Vector = Vector {},
}
  // Only movement inside the jar counts as churning.
  claim every method {
    @jar.cream.churning - old @jar.cream.churning <= micrometers_between(old @jar.load, @jar.load)
  }
  claim every method {
    if @jar.load == old @jar.load { identical(@jar.cream, old @jar.cream) }
  }
  // The cream passes through its stages in order, and never goes back.
  claim every method { 0 <= Int(@jar.cream.stage) - Int(old @jar.cream.stage) <= 1 }
  claim every method { @jar.cream.churning >= old @jar.cream.churning }
  claim every method { @jar.cream.butter_grams() >= old @jar.cream.butter_grams() }
  // Nothing puts the clock back.
  claim every method { @ticks >= old @ticks }
  // The trace is never ahead of the cream.
  claim every sample in @trace.samples { Int(sample.stage) <= Int(@jar.cream.stage) }
  // An egg breaks only when the basket's own jolt passes the marked limit.
  claim every method {
    @rig.eggs.whole >= old @rig.eggs.whole or @rig.basket.jolt > jolt_limit
  }
  // Going back swaps the basket and its eggs for earlier ones, and is no jolt.
  claim every method except [go_back_to] { is_true_jolt(old @rig.basket, @rig.basket) }
  claim every method except [go_back_to] { 0 <= old @rig.eggs.whole - @rig.eggs.whole <= 1 }
  // The needle hides no jolt, and rises only to one that happened.
  claim every method except [go_back_to] {
    @rig.basket.jolt <= @rig.basket.needle <= max(old @rig.basket.needle, @rig.basket.jolt)
  }
  // Nobody loses an egg while the gauge says that all is well.
  claim every method {
    if @rig.basket.needle <= jolt_limit { @rig.eggs.whole >= old @rig.eggs.whole }
  }

pub fn Ride.new(road: Road) -> Ride {
  claim result.is_unshaken() and result.jar.cream.churning == 0 and result.rig.eggs.whole == 6

  Ride { road }
}

pub fn Ride.has_arrived(self) -> Bool { @rig.bicycle.distance >= @road.length() }

pub fn Ride.seconds(self) -> Size { @ticks / ticks_per_second }

pub fn Ride.meters_to_go(self) -> Int {
  (@road.length() - @rig.bicycle.distance).ceil().to_int_clamped(low: 0)
}

pub fn Ride.is_on_smooth_ground(self) -> Bool { @rig.bicycle.is_on_smooth_ground(@road) }

pub spec fn Ride.is_unshaken(self) -> Bool {
  @rig.bicycle.is_level() and @jar.is_still() and @rig.basket.is_still()
}

pub fn Ride.tick(edit self, controls: Controls) {
  // All of the load's movement counts, up to the end of the cream's stage.
  claim @jar.cream.churning == min(
    old @jar.cream.churning + micrometers_between(old @jar.load, @jar.load),
    (old @jar.cream.stage).ends_at,
  )

  // Smooth speed earns nothing.
  claim if @rig.bicycle.is_gliding() and old @jar.is_still() {
    @jar.is_still() and identical(@jar.cream, old @jar.cream)
  }

  // That goes for any slosh that has died away, in any stage.
  claim if @rig.bicycle.is_nearly_gliding() and old @jar.is_settled() {
    @jar.is_settled() and identical(@jar.cream, old @jar.cream)
  }

  // Smooth ground sets nothing moving, whatever her speed, lean or steering, and on any hill.
  claim if old @is_unshaken() and @is_on_smooth_ground() {
    @is_unshaken() and @rig.bicycle.is_gliding() and @rig.basket.jolt == 0
  }

  // Below 1 m/s, each track that she crosses takes at least a quarter of a meter of road.
  claim if old @rig.bicycle.speed < 1.0 { is_gentle_steering(old @rig.bicycle, @rig.bicycle) }

  // A jolt over 3.0 G does break an egg, unless they're being spared after a break.
  claim (@rig.eggs.whole < old @rig.eggs.whole)
    == (@rig.basket.jolt > 30 and old @rig.eggs.whole > 0 and old @rig.eggs.settling_ticks == 0)

  // They're spared for three quarters of a second of the ride, however gentle or rough it is.
  claim @rig.eggs.settling_ticks
    == if @rig.eggs.whole < old @rig.eggs.whole {
      ticks_per_second * 3 / 4
    } else {
      max(old @rig.eggs.settling_ticks - 1, 0)
    }

  // How she leans after a break doesn't change what's remembered of it.
  claim identical(
    @rig.lean_at_break,
    if @rig.eggs.whole < old @rig.eggs.whole { @rig.bicycle.lean } else { old @rig.lean_at_break },
  )

  // Once it has started, the clock counts every tick, wherever she is.
  claim if old @ticks > 0 { @ticks == old @ticks + 1 }

  // The trace tells of just the stages that the cream has reached.
  claim every stage: Stage {
    (@trace.meter_reaching(stage) is not none) == (Int(stage) <= Int(@jar.cream.stage))
  }

  meter = @rig.bicycle.distance.floor().to_int_clamped().to_size_clamped()
  surface = @rig.bicycle.surface_on(@road)
  (load_before, eggs_before) = (@jar.load, @rig.eggs.whole)

  @rig.bicycle.roll(@road, controls)
  if @ticks > 0 or @rig.bicycle.distance > 0.0 { @ticks += 1 }
  @knock = @jar.shake(@rig.bicycle.rack_acceleration())
  @rig.bicycle.take_knock(@knock)

  // Without this step, the proof about smooth ground takes a long search.
  prove if old @is_unshaken() and @is_on_smooth_ground() {
    @rig.bicycle.is_level() and @jar.is_still()
  }

  @rig.basket.follow(@rig.bicycle.front)
  @rig.eggs.feel(@rig.basket.jolt)
  if @rig.eggs.whole < eggs_before { @rig.lean_at_break = @rig.bicycle.lean }

  @trace.note(meter, Sample {
    surface,
    stage: @jar.cream.stage,
    slosh: micrometers_between(load_before, @jar.load),
    hardest_jolt: @rig.basket.jolt,
    eggs_broken: eggs_before - @rig.eggs.whole,
  })
}

// A moment of a ride that she can go back to, and its place in the trace.
pub type Snapshot {
  pub readonly ticks: Size,
  pub readonly rig: Rig,
  pub readonly bookmark: Bookmark,
}

pub fn Ride.snapshot(self) -> Snapshot {
  claim result.ticks == @ticks and @is_as_in(result)

  Snapshot { ticks: @ticks, rig: @rig, bookmark: @trace.bookmark() }
}

// This names the parts for itself, so the claims would notice if one were taken out of the rig.
pub spec fn Ride.is_as_in(self, snapshot: Snapshot) -> Bool {
  identical(@rig.bicycle, snapshot.rig.bicycle)
    and identical(@rig.basket, snapshot.rig.basket)
    and identical(@rig.eggs, snapshot.rig.eggs)
    and identical(@rig.lean_at_break, snapshot.rig.lean_at_break)
}

pub fn Ride.go_back_to(edit self, then: Snapshot) {
  proved require then.rig.eggs.whole >= @rig.eggs.whole

  claim @is_as_in(then)
  claim @ticks == old @ticks and identical(@jar, old @jar) and @road == old @road

  // The trace still tells of all the churning, and of each stage.
  claim @trace.is_churned_like(old @trace)

  @rig = then.rig
  @trace.go_back_to(then.bookmark)
}

pub fn Ride.after_tick(self, controls: Controls) -> Ride {
  var ride = self
  ride.tick(controls)
  ride
}

// The lean is here because it sets how a bounce dies away.
spec fn are_shaken_alike(one: Ride, other: Ride) -> Bool {
  identical(one.jar, other.jar)
    and identical(one.rig.bicycle.rear, other.rig.bicycle.rear)
    and identical(one.rig.bicycle.front, other.rig.bicycle.front)
    and identical(one.rig.bicycle.lean, other.rig.bicycle.lean)
}

// However hard the load is still sloshing, smooth ground gives one rider just what it gives
// another. They may differ in speed, pedaling, steering, hill and road, and one may be standing
// still.
pub proof fn smooth_speed_earns_nothing(one: Ride, other: Ride, hers: Controls, theirs: Controls) {
  require are_shaken_alike(one, other) and hers.lean == theirs.lean

  claim if one.after_tick(hers) returns next and other.after_tick(theirs) returns other_next {
    if next.is_on_smooth_ground() and other_next.is_on_smooth_ground() {
      are_shaken_alike(next, other_next)
    }
  }
}

// In a tick in which she covers no road, the track that she has picked makes no difference to the
// jar, the basket or anything else.
pub proof fn steering_at_a_standstill_does_nothing(ride: Ride, controls: Controls, track: Track) {
  require ride.rig.bicycle.speed < 1.0

  spec steered = Controls { ..controls, track }
  claim if ride.after_tick(controls) returns next and ride.after_tick(steered) returns other_next {
    if next.rig.bicycle.distance == ride.rig.bicycle.distance { identical(next, other_next) }
  }
}
