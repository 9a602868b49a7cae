import ../helpers/plans { two_breaks }
import ./jar { micrometers_between }
import ./market { EggCount, Rosette, bell_seconds, delivery_of }
import ./trace { Sample, Trace }

const sitting_back = Controls { is_pedaling: true, lean: :back }
const sprinting = Controls { is_pedaling: true, lean: :forward }

fn Outing.ride_for(edit self, ticks: Int, controls: Controls) {
  for _ in 0..ticks { _ = @tick(controls, bell_seconds) }
}

fn Outing.break_an_egg(edit self, controls: Controls) {
  while not @tick(controls, bell_seconds).has(:broken_egg) { expect not @ride.has_arrived() }
}

// She leans back down Mill Boardwalk until the pat is full, and sprints from 150 m.
fn boardwalk_break() -> Outing {
  var outing = Outing(Road(:boardwalk))
  while outing.ride.rig.bicycle.distance < 150.0 {
    _ = outing.tick(sitting_back, bell_seconds)
    expect outing.offer() is none and outing.take_second_try() is none
    expect outing.ride.rig.bicycle.distance < 140.0 or outing.ride.jar.cream.butter_grams() == 250
  }

  outing.break_an_egg(sprinting)
  outing
}

test "a second try saves the egg and costs the seconds, and the delivery counts" {
  var outing = boardwalk_break()
  expect outing.ride.rig.bicycle.distance.is_near(156.0, 1.0)
  expect (F64(outing.ride.ticks) / 240.0).is_near(51.0, 0.5)
  outing.ride_for(240, sitting_back)
  expect outing.take_second_try() == 1
  expect outing.ride.rig.bicycle.distance.is_near(148.0, 1.0)
  expect outing.ride.rig.bicycle.speed.is_near(3.3, 0.1)
  expect (F64(outing.ride.ticks) / 240.0).is_near(52.0, 0.5)
  expect outing.ride.rig.eggs.whole == 6 and outing.offer() is none

  while not outing.ride.has_arrived() { _ = outing.tick(sitting_back, bell_seconds) }
  delivery = delivery_of(outing.ride)
  expect (delivery.grams, delivery.eggs, delivery.total_pence()) == (250, 6, 740)
  expect Rosette.all.filter(rosette => delivery.wins(rosette)) == [:butter, :eggs]
  expect outing.ride.trace.meters_of_breaks().is_empty()
}

test "there's no third try" {
  var outing = boardwalk_break()
  expect outing.take_second_try() == 1
  outing.break_an_egg(sprinting)
  expect outing.take_second_try() is none and outing.ride.rig.eggs.whole == 5
}

test "the offer lasts until the very tick in which three seconds have passed" {
  var outing = boardwalk_break()
  outing.ride_for(719, sitting_back)
  expect outing.offer() is not none
  outing.ride_for(1, sitting_back)
  expect outing.take_second_try() is none and outing.ride.rig.eggs.whole == 5
}

test "arriving ends the offer" {
  var outing = Outing(Road(:lane)), was_on_offer = false
  while not outing.ride.has_arrived() {
    was_on_offer = outing.offer() is not none
    _ = outing.tick(
      if outing.ride.rig.bicycle.distance < 235.0 { sitting_back } else { sprinting },
      bell_seconds,
    )
  }

  expect was_on_offer and outing.take_second_try() is none
}

test "after two breaks she goes back to before the latest, and the first egg stays broken" {
  var outing = Outing(Road(:wood)), breaks = List<Int>(), then = Ride(Road(:wood))
  for second, controls in two_breaks.steps() {
    expect second < 37 or outing.ride.jar.cream.butter_grams() == 250
    for _ in 0..240 {
      if outing.tick(controls, bell_seconds).has(:broken_egg) { breaks.push(outing.ride.ticks) }
      if outing.ride.ticks == 9719 { then = outing.ride }
    }
  }

  // Each is in the last tick before its moment.
  expect breaks == [9599, 10_199] and outing.ride.rig.eggs.whole == 4
  expect outing.take_second_try() == 0
  expect outing.ride.rig.bicycle == then.rig.bicycle
  expect outing.ride.rig.eggs.whole == 5 and outing.ride.ticks == 44 * 240

  while not outing.ride.has_arrived() {
    _ = outing.tick(Controls { ..sitting_back, track: 0 }, bell_seconds)
  }

  expect outing.ride.trace.meters_of_breaks() == then.trace.meters_of_breaks()
  expect then.trace.meters_of_breaks() == [152] and then.meters_to_go() == 26
}

// One tick of a ride, as a slow model remembers it.
data Step { before: Snapshot, track: Track, meter: Size, sample: Sample }

// The model remembers every tick, and a second try strikes out the last of them. She holds each
// move for a sixth of a second, and presses B now and then once `patience` eggs have broken.
test "however she rides, she and her trace go back as if the last ticks were struck out" (
  road: Road,
  moves: List<Controls>,
  patience: EggCount,
  beat: u8,
) {
  set_time_limit(120s)
  var outing = Outing(road), plain = Ride(road), steps = List<Step>()
  var broke_at: Int? = none, has_tried = false, clock = 0
  var slosh = List.filled(270, 0)
  while not outing.ride.has_arrived() {
    move = moves.get(clock / 40 % (moves.size + 1)) else sprinting
    controls = Controls { ..move, is_pedaling: true }
    (before, load) = (outing.ride.snapshot(), outing.ride.jar.load)
    meter = before.rig.bicycle.distance.floor().to_int_clamped().to_size_clamped()
    _ = outing.tick(controls, bell_seconds)
    clock += 1
    if not has_tried { plain.tick(controls) }
    eggs_broken = before.rig.eggs.whole - outing.ride.rig.eggs.whole
    if eggs_broken > 0 { broke_at = clock }
    slosh[meter] += micrometers_between(load, outing.ride.jar.load)
    steps.push(Step {
      before,
      track: controls.track,
      meter,
      sample: Sample {
        surface: before.rig.bicycle.surface_on(road),
        stage: outing.ride.jar.cream.stage,
        hardest_jolt: outing.ride.rig.basket.jolt,
        eggs_broken,
      },
    })

    is_recent = broke_at is some(tick) and clock - tick < 720
    is_on_offer = is_recent and not has_tried and not outing.ride.has_arrived()
    expect (outing.offer() is not none) == is_on_offer and outing.ride.ticks == clock
    if clock % (4 * Int(beat) + 1) != 0 or 6 - outing.ride.rig.eggs.whole < patience { continue }
    if not is_on_offer {
      expect outing.take_second_try() is none
      continue
    }

    expect outing.ride == plain
    kept = (broke_at else panic("an egg has broken")) - 480
    then = steps[kept]
    expect outing.take_second_try() == then.track
    expect outing.ride.rig.bicycle == then.before.rig.bicycle
    expect outing.ride.rig.basket == then.before.rig.basket
      and outing.ride.rig.eggs == then.before.rig.eggs
    expect outing.ride.rig.lean_at_break == then.before.rig.lean_at_break
      and outing.ride.jar == plain.jar
    steps.truncate(kept)
    has_tried = true
  }

  expect has_tried or outing.ride == plain
  var expected = Trace()
  for step in steps { expected.note(step.meter, step.sample) }
  expect outing.ride.trace.samples.size == expected.samples.size
  for meter, sample in expected.samples {
    expect outing.ride.trace.samples[meter] == Sample { ..sample, slosh: slosh[meter] }
  }
}
