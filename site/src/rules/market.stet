// What the customer pays for a delivery, in pence.
import json { Json }
import ./cream { Stage, whole_lump_grams }
import ./eggs { eggs_packed }
import ./ride { Ride }

// The market bell rings this long after the rider sets off.
pub const bell_seconds = 60

pub const pence_per_gram = 2
pub const pence_per_egg = 40
pub const tip_per_second = 5

pub type Grams = Int where 0 <= it <= whole_lump_grams
pub type EggCount = Int where 0 <= it <= eggs_packed

// `seconds` are whole ones, as a clock shows them.
pub data Delivery { stage: Stage, grams: Grams, eggs: EggCount, seconds: Size }

pub fn delivery_of(ride: Ride) -> Delivery {
  claim result.stage == ride.jar.cream.stage and result.eggs == ride.rig.eggs.whole
  claim result.grams == ride.jar.cream.butter_grams() and result.seconds == ride.seconds()
  claim if result.stage == :butter { result.grams >= 100 } else { result.grams == 0 }

  Delivery {
    stage: ride.jar.cream.stage,
    grams: ride.jar.cream.butter_grams(),
    eggs: ride.rig.eggs.whole,
    seconds: ride.seconds(),
  }
}

pub fn Delivery.jar_pence(self) -> Int {
  match @stage {
    :runny => 20
    :thick => 40
    :whipped => 80
    :butter => @grams * pence_per_gram
  }
}

pub fn Delivery.egg_pence(self) -> Int { @eggs * pence_per_egg }

// `bell` is when the bell rings, which is `bell_seconds` unless an order has its own.
pub fn Delivery.seconds_early(self, bell: Int) -> Int { max(bell - @seconds, 0) }

pub fn Delivery.tip_pence(self) -> Int {
  // The customer ordered butter, so hurrying there with cream earns no tip.
  claim (result > 0) == (@stage == :butter and @seconds < 60)

  if @stage == :butter { @seconds_early(bell_seconds) * tip_per_second } else { 0 }
}

pub fn Delivery.total_pence(self) -> Int { @jar_pence() + @egg_pence() + @tip_pence() }

// Nobody is paid less for bringing more, or for bringing it sooner.
pub proof fn better_pays_no_less(worse: Delivery, better: Delivery) {
  require Int(better.stage) >= Int(worse.stage) and better.grams >= worse.grams
  require better.stage != :butter or better.grams >= 100
  require better.eggs >= worse.eggs and better.seconds <= worse.seconds

  claim better.total_pence() >= worse.total_pence()
}

pub table Rosette | label: Str {
  butter          | "A full pat of butter"
  eggs            | "Every egg whole"
  bell            | "Butter before the bell"
}

pub Rosette is Json

pub fn Delivery.wins(self, rosette: Rosette) -> Bool {
  claim if rosette == :butter { result == (@grams == 250) }
  claim if rosette == :eggs { result == (@eggs == 6) }
  claim if rosette == :bell { result == (@stage == :butter and @seconds < 60) }

  match rosette {
    :butter => @grams == whole_lump_grams
    :eggs => @eggs == eggs_packed
    :bell => @tip_pence() > 0
  }
}

pub fn pounds(pence: Int) -> Text { "£{pence / 100}.{(pence % 100).zero_pad(2)}" }
