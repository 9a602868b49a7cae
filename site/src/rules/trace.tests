import ./bicycle { Controls }
import ./riders { ride_to_market }
import ./road { Road }

test "a meter adds up its slosh, and keeps its hardest jolt and its last stage" {
  var trace = Trace()
  trace.note(0, Sample { surface: :smooth, stage: :runny })
  trace.note(1, Sample {
    surface: :roots,
    stage: :runny,
    slosh: 7,
    hardest_jolt: 44,
    eggs_broken: 1,
  })

  trace.note(1, Sample { surface: :roots, stage: :thick, slosh: 5, hardest_jolt: 12 })
  expect trace.samples[1..]
    == [Sample { surface: :roots, stage: :thick, slosh: 12, hardest_jolt: 44, eggs_broken: 1 }]
  expect trace.meters_of_breaks() == [1]
  expect trace.meter_reaching(:thick) == 1
  expect trace.meter_reaching(:butter) is none
}

test "a ride's trace accounts for every meter, every egg and all of the churning" {
  ride = ride_to_market(Road(:wood), _ => Controls { is_pedaling: true })
  samples = ride.trace.samples
  expect samples.size == 180
  expect ride.trace.meters_of_breaks().size == 6 - ride.eggs.whole
  for meter, sample in samples { expect sample.surface == ride.road.surface(1, F64(meter)) }

  // Part of one tick's movement is dropped at the end of each stage.
  expect 0 <= samples.sum(sample => sample.slosh) - ride.jar.cream.churning < 20_000
}
