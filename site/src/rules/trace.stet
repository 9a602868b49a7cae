// The record of a ride, which the stall shows. It has a sample for each meter of road, so it stays
// small however long the rider dawdles.
import ./cream { Stage }
import ./eggs { Jolt, jolt_limit }
import ./surface { Surface }

pub data Sample {
  surface: Surface,
  stage: Stage,
  // This is how far the load moved in the jar, in micrometers.
  slosh: Int = 0,
  hardest_jolt: Jolt = 0,
  eggs_broken: Int = 0,
} where eggs_broken == 0 or hardest_jolt > jolt_limit

// `latest_meter` is the last sample's, except while she rides a stretch again.
pub type Trace { pub readonly samples: List<Sample>, pub readonly latest_meter: Size = 0 }

pub fn Trace.new() -> Trace { Trace { samples: [] } }

// Adds one tick to its meter, which is either the latest or the next.
pub fn Trace.note(edit self, meter: Size, tick: Sample) {
  @latest_meter = meter
  if meter >= @samples.size {
    @samples.push(tick)
    return
  }

  so_far = @samples[meter]
  @samples[meter] = Sample {
    ..tick,
    slosh: so_far.slosh + tick.slosh,
    hardest_jolt: max(so_far.hardest_jolt, tick.hardest_jolt),
    eggs_broken: so_far.eggs_broken + tick.eggs_broken,
  }
}

// A place in a trace, which may be partway through a meter. There's no sample before the first
// tick.
pub data Bookmark { meter: Size, so_far: Sample? }

pub fn Trace.bookmark(self) -> Bookmark {
  Bookmark { meter: @latest_meter, so_far: @samples.get(@latest_meter) }
}

pub spec fn Trace.is_churned_like(self, other: Trace) -> Bool {
  @samples.size == other.samples.size and every meter, sample in @samples {
    sample.slosh == other.samples[meter].slosh and sample.stage == other.samples[meter].stage
  }
}

// Forgets the jolts and the breaks since then. The slosh stays, as the churning does, and riding
// the stretch again notes its surfaces afresh.
pub fn Trace.go_back_to(edit self, then: Bookmark) {
  claim @is_churned_like(old self)

  for meter in then.meter..@samples.size {
    kept = if meter == then.meter { then.so_far } else { none }
    @samples[meter] = Sample {
      ..@samples[meter],
      hardest_jolt: kept?.hardest_jolt else 0,
      eggs_broken: kept?.eggs_broken else 0,
    }
  }

  @latest_meter = then.meter
}

// A meter keeps only its last stage, and the cream may pass through several in one.
pub fn Trace.meter_reaching(self, stage: Stage) -> Int? {
  @samples.find_where(sample => Int(sample.stage) >= Int(stage))
}

// A meter is listed once for each egg that broke in it.
pub fn Trace.meters_of_breaks(self) -> List<Int> {
  var meters = List<Int>()
  for meter, sample in @samples { meters.grow_by(sample.eggs_broken, meter) }
  meters
}
