// What each customer in the order book asks for, and what they pay for it, in pence.
import json { Json }
import ./cream { Stage, whole_lump_grams }
import ./market { Delivery, EggCount, Grams, tip_per_second }
import ./road { Country, Road }

// Weights include both ends.
pub type Wanted = cream(Stage) | butter(least: Grams, most: Grams)

pub type Doneness = underdone | just_right | overdone

pub fn Wanted.doneness_of(self, stage: Stage, grams: Grams) -> Doneness {
  match self {
    :cream(wanted) => doneness_within(Int(wanted), Int(wanted), Int(stage))
    :butter(least, most) if stage == :butter => doneness_within(least, most, grams)
    :butter(_, _) => :underdone
  }
}

fn doneness_within(least: Int, most: Int, amount: Int) -> Doneness {
  if amount < least { :underdone } else if amount > most { :overdone } else { :just_right }
}

// Each later week's bell is a second earlier.
pub table Day | title: Str | customer: Str | country: Country | eggs: EggCount | first_bell: Int
    | price: Int {
  monday    | "Monday"    | "Baker"         | :boardwalk | 4 | 60 | 400
  tuesday   | "Tuesday"   | "Confectioner"  | :lane      | 6 | 55 | 500
  wednesday | "Wednesday" | "Grocer"        | :boardwalk | 5 | 52 | 600
  thursday  | "Thursday"  | "Tea room"      | :lane      | 6 | 50 | 600
  friday    | "Friday"    | "Innkeeper"     | :wood      | 0 | 39 | 800
  saturday  | "Saturday"  | "Squire’s cook" | :wood      | 6 | 52 | 1000
}

pub Day is Json

pub table wanted_on(day: Day) -> Wanted {
  :monday    => :butter(200, whole_lump_grams)
  :tuesday   => :cream(:whipped)
  :wednesday => :butter(150, 200)
  :thursday  => :cream(:thick)
  :friday    => :butter(0, whole_lump_grams)
  :saturday  => :butter(whole_lump_grams, whole_lump_grams)
}

pub type Week = Int where 1 <= it <= 4
pub const weeks: List<Week> = [1, 2, 3, 4]

pub data Order { week: Week, day: Day }
pub Order is Json

// Week 1 has the ordinary roads. After that, each of a country's two orders a week has its own map.
pub fn Order.road(self) -> Road {
  if @week == 1 { return Road(@day.country) }
  earlier_this_week = Day.all[..Int(@day)].count(other => other.country == @day.country)
  Road { country: @day.country, layout: 1 + 2 * (@week - 2) + earlier_this_week }
}

pub fn Order.bell(self) -> Int { @day.first_bell - (@week - 1) }

pub fn Order.doneness_of(self, delivery: Delivery) -> Doneness {
  wanted_on(@day).doneness_of(delivery.stage, delivery.grams)
}

pub type Term = jar | eggs | bell

pub fn Order.is_met(self, term: Term, delivery: Delivery) -> Bool {
  claim result == is_as_ordered(self, term, delivery)

  match term {
    :jar => @doneness_of(delivery) == :just_right
    :eggs => delivery.eggs >= @day.eggs
    :bell => delivery.seconds < @bell()
  }
}

pub fn Order.is_filled_by(self, delivery: Delivery) -> Bool {
  claim result == every term: Term { is_as_ordered(self, term, delivery) }

  @is_met(:jar, delivery) and @is_met(:eggs, delivery) and @is_met(:bell, delivery)
}

pub fn Order.tip_for(self, delivery: Delivery) -> Int {
  delivery.seconds_early(@bell()) * tip_per_second
}

pub fn Order.pay_for(self, delivery: Delivery) -> Size {
  spec price = 100 * [4, 5, 6, 6, 8, 10][Int(@day)]
  claim result
    == if @is_filled_by(delivery) {
      price + 5 * (bell_as_ordered(self) - delivery.seconds)
    } else {
      0
    }

  if @is_filled_by(delivery) { @day.price + @tip_for(delivery) } else { 0 }
}

// These two say the owner's terms again, and share no figure with the code.
spec fn bell_as_ordered(order: Order) -> Int {
  [60, 55, 52, 50, 39, 52][Int(order.day)] + 1 - order.week
}

spec fn is_as_ordered(order: Order, term: Term, brought: Delivery) -> Bool {
  match term {
    :jar => match order.day {
      :monday => brought.stage == :butter and brought.grams >= 200
      :tuesday => brought.stage == :whipped
      :wednesday => brought.stage == :butter and 150 <= brought.grams <= 200
      :thursday => brought.stage == :thick
      :friday => brought.stage == :butter
      :saturday => brought.stage == :butter and brought.grams == 250
    }
    :eggs => brought.eggs >= [4, 6, 5, 6, 0, 6][Int(order.day)]
    :bell => brought.seconds < bell_as_ordered(order)
  }
}

// Nobody loses an order, or any pay, by bringing the same jar sooner or with more eggs.
pub proof fn care_and_haste_cost_nothing(order: Order, worse: Delivery, better: Delivery) {
  require better.stage == worse.stage and better.grams == worse.grams
  require better.eggs >= worse.eggs and better.seconds <= worse.seconds

  claim order.pay_for(better) >= order.pay_for(worse)
}
