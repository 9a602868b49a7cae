fn rosettes_of(delivery: Delivery) -> List<Rosette> {
  Rosette.all.filter(rosette => delivery.wins(rosette))
}

test "a perfect delivery is paid for its butter, its eggs and its speed" {
  delivery = Delivery { stage: :butter, grams: 250, eggs: 6, seconds: 51 }
  expect (delivery.jar_pence(), delivery.egg_pence(), delivery.tip_pence()) == (500, 240, 45)
  expect pounds(delivery.total_pence()) == "£7.85"
  expect rosettes_of(delivery) == [:butter, :eggs, :bell]
}

test "just missing a rosette is missing it" {
  delivery = Delivery { stage: :butter, grams: 249, eggs: 5, seconds: 60 }
  expect delivery.total_pence() == 698
  expect rosettes_of(delivery) == []
  expect rosettes_of(Delivery { ..delivery, seconds: 59 }) == [:bell]
}

test "cream that comes early gets no tip" {
  delivery = Delivery { stage: :whipped, grams: 0, eggs: 6, seconds: 30 }
  expect delivery.total_pence() == 320
  expect rosettes_of(delivery) == [:eggs]
}

test "cream is worth more the further it has been churned" {
  deliveries = Stage.all.map(stage => Delivery { stage, grams: 100, eggs: 0, seconds: 60 })
  expect deliveries.map(delivery => delivery.total_pence()) == [20, 40, 80, 200]
}

expect pounds(5) == "£0.05"
