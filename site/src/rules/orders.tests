import ../helpers/riders { ride_to_market }
import ./bicycle { Controls }
import ./market { delivery_of }
import ./road { Road, Track }

fn missed_terms(day: Day, delivery: Delivery) -> List<Term> {
  Term.all.filter(term => not Order { week: 1, day }.is_met(term, delivery))
}

fn holding_space(day: Day, track: Track) -> Delivery {
  delivery_of(ride_to_market(Order { week: 1, day }.road(), _ => Controls {
    is_pedaling: true,
    track,
  }))
}

test "holding Space down the middle fills Monday's order, and overdoes Wednesday's" {
  delivery = holding_space(:monday, 1)
  expect delivery == Delivery { stage: :butter, grams: 250, eggs: 5, seconds: 48 }
  expect Order { week: 1, day: :monday }.pay_for(delivery) == 460
  expect missed_terms(:wednesday, holding_space(:wednesday, 1)) == [:jar]
}

test "holding Space down the near track misses Monday's jar, and Wednesday's eggs" {
  delivery = holding_space(:monday, 2)
  expect delivery == Delivery { stage: :butter, grams: 196, eggs: 4, seconds: 48 }
  expect missed_terms(:monday, delivery) == [:jar]
  expect Order { week: 1, day: :monday }.pay_for(delivery) == 0
  expect missed_terms(:wednesday, holding_space(:wednesday, 2)) == [:eggs]
}

test "holding Space on Tuesday meets only the eggs" {
  delivery = holding_space(:tuesday, 1)
  expect delivery == Delivery { stage: :butter, grams: 146, eggs: 6, seconds: 56 }
  expect missed_terms(:tuesday, delivery) == [:jar, :bell]
}

fn pay(week: Week, day: Day, stage: Stage, grams: Grams, eggs: EggCount, seconds: Size) -> Int {
  Order { week, day }.pay_for(Delivery { stage, grams, eggs, seconds })
}

test pay {
  1, :wednesday, :butter, 150, 5, 51 => 605
  1, :wednesday, :butter, 200, 5, 51 => 605
  1, :wednesday, :butter, 149, 5, 51 => 0
  1, :wednesday, :butter, 201, 5, 51 => 0
  1, :wednesday, :butter, 200, 5, 52 => 0
  3, :wednesday, :butter, 200, 5, 49 => 605
  3, :wednesday, :butter, 200, 5, 50 => 0
  1, :thursday, :thick, 0, 6, 46     => 620
  1, :tuesday, :thick, 0, 6, 46      => 0
  1, :friday, :butter, 100, 0, 36    => 815
  1, :friday, :whipped, 0, 6, 30     => 0
  4, :saturday, :butter, 250, 6, 48  => 1005
  4, :saturday, :butter, 249, 6, 48  => 0
}
