import ../helpers/riders { ride_to_market }
import ./bicycle { Controls }
import ./road { Road }

test "a meter adds up its slosh, and keeps its hardest jolt and its last stage" {
  var trace = Trace()
  trace.note(0, Sample { surface: :smooth, stage: :runny })
  trace.note(1, Sample {
    surface: :roots,
    stage: :runny,
    slosh: 7,
    hardest_jolt: 44,
    eggs_broken: 1,
  })

  trace.note(1, Sample { surface: :roots, stage: :thick, slosh: 5, hardest_jolt: 12 })
  expect trace.samples[1..]
    == [Sample { surface: :roots, stage: :thick, slosh: 12, hardest_jolt: 44, eggs_broken: 1 }]
  expect trace.meters_of_breaks() == [1]
  expect trace.meter_reaching(:thick) == 1
  expect trace.meter_reaching(:butter) is none
}

test "a ride's trace accounts for every meter, every egg and all of the churning" {
  ride = ride_to_market(Road(:wood), _ => Controls { is_pedaling: true })
  samples = ride.trace.samples
  expect samples.size == 180
  expect ride.trace.meters_of_breaks().size == 6 - ride.rig.eggs.whole
  for meter, sample in samples { expect sample.surface == ride.road.surface(1, F64(meter)) }

  // Part of one tick's movement is dropped at the end of each stage.
  expect 0 <= samples.sum(sample => sample.slosh) - ride.jar.cream.churning < 20_000
}

test "going back partway into a meter forgets the later jolts and breaks, and keeps the slosh" {
  root = Sample { surface: :roots, stage: :runny, slosh: 5, hardest_jolt: 33, eggs_broken: 1 }
  var trace = Trace()
  trace.note(0, root)
  trace.note(1, root)
  then = trace.bookmark()
  trace.note(1, Sample { ..root, hardest_jolt: 40 })
  trace.note(2, Sample { ..root, stage: :thick })
  trace.go_back_to(then)
  expect trace.latest_meter == 1 and trace.meters_of_breaks() == [0, 1]

  plank = Sample { surface: :planks, stage: :thick, slosh: 2, hardest_jolt: 12 }
  trace.note(1, plank)
  trace.note(2, plank)
  expect trace.samples == [
    root,
    Sample { ..plank, slosh: 12, hardest_jolt: 33, eggs_broken: 1 },
    Sample { ..plank, slosh: 7 },
  ]
}
