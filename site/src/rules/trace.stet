// The record of a ride, which the stall shows. It has a sample for each meter of road, so it stays
// small however long the rider dawdles.
import ./cream { Stage }
import ./eggs { Jolt, jolt_limit }
import ./surface { Surface }

pub data Sample {
  surface: Surface,
  stage: Stage,
  // This is how far the load moved in the jar, in micrometers.
  slosh: Int = 0,
  hardest_jolt: Jolt = 0,
  eggs_broken: Int = 0,
} where eggs_broken == 0 or hardest_jolt > jolt_limit

pub type Trace { pub readonly samples: List<Sample> }

pub fn Trace.new() -> Trace { Trace { samples: [] } }

// Adds one tick to its meter, which is either the latest or the next.
pub fn Trace.note(edit self, meter: Size, tick: Sample) {
  if meter >= @samples.size {
    @samples.push(tick)
    return
  }

  so_far = @samples[meter]
  @samples[meter] = Sample {
    ..tick,
    slosh: so_far.slosh + tick.slosh,
    hardest_jolt: max(so_far.hardest_jolt, tick.hardest_jolt),
    eggs_broken: so_far.eggs_broken + tick.eggs_broken,
  }
}

// A meter keeps only its last stage, and the cream may pass through several in one.
pub fn Trace.meter_reaching(self, stage: Stage) -> Int? {
  @samples.find_where(sample => Int(sample.stage) >= Int(stage))
}

// A meter is listed once for each egg that broke in it.
pub fn Trace.meters_of_breaks(self) -> List<Int> {
  var meters = List<Int>()
  for meter, sample in @samples { meters.grow_by(sample.eggs_broken, meter) }
  meters
}
