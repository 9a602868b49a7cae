// The cream, and the stages that churning takes it through.
//
// Churning is the distance that the load has moved inside its jar, in micrometers.

pub table Stage | label: Str      | begins_at: Int | ends_at: Int {
  runny         | "Runny cream"   | 0              | 5_000_000
  thick         | "Thick cream"   | 5_000_000      | 8_500_000
  whipped       | "Whipped cream" | 8_500_000      | 9_300_000
  butter        | "Butter"        | 9_300_000      | 15_300_000
}

// The lump is small when the cream breaks, and gathers the rest of the fat as it's knocked about.
pub const first_lump_grams = 100
pub const whole_lump_grams = 250

pub type Cream { pub readonly stage: Stage, pub readonly churning: Int }
  claim @stage.begins_at <= @churning <= @stage.ends_at
  claim @stage == :butter or @churning < @stage.ends_at
  // The cream never goes back, and never skips a stage.
  claim every method { Int(old @stage) <= Int(@stage) <= Int(old @stage) + 1 }
  claim every method { @churning >= old @churning }

pub fn Cream.new() -> Cream { Cream { stage: :runny, churning: 0 } }

// Movement that's left over at the end of a stage is dropped, so no blow can skip the next one.
pub fn Cream.churn(edit self, movement: Size) {
  claim @churning == min(old @churning + movement, (old @stage).ends_at)
  claim if movement == 0 { identical(self, old self) }
  claim @butter_grams() >= old @butter_grams()

  @churning = min(@churning + movement, @stage.ends_at)
  if @churning == @stage.ends_at { @stage = next_after(@stage) }
}

table next_after(stage: Stage) -> Stage {
  :runny              => :thick
  :thick              => :whipped
  :whipped or :butter => :butter
}

// How much of `stage` is behind the cream, from 0 to 100.
pub fn Cream.percent_through(self, stage: Stage) -> Int {
  claim 0 <= result <= 100

  done = @churning.clamp(stage.begins_at, stage.ends_at) - stage.begins_at
  done * 100 / (stage.ends_at - stage.begins_at)
}

pub fn Cream.butter_grams(self) -> Int {
  claim if @stage == :butter { 100 <= result <= 250 } else { result == 0 }

  if @stage == :butter { lump_grams(@percent_through(:butter)) } else { 0 }
}

// What the lump weighs when so much of the last stage is behind it.
pub fn lump_grams(percent: Int) -> Int {
  first_lump_grams + (whole_lump_grams - first_lump_grams) * percent / 100
}
