import ./bicycle { Lean }
import ./market { bell_seconds, delivery_of }
import ./ticks { ticks_per_second }
import ./orders { Order }
import ./road { Road }

fn story_of(lean: Lean) -> List<Happening> {
  var ride = Ride(Road(:wood)), story = List<Happening>()
  while not ride.has_arrived() {
    story.append(watch_tick(edit ride, Controls { is_pedaling: true, lean }, bell_seconds))
  }

  story
}

test "the slosh dies away, and then suddenly becomes a thump" {
  story = story_of(:upright)
  whipped = story.find(:new_stage(:whipped)) else panic("it was never whipped")
  butter = story.find(:new_stage(:butter)) else panic("it never broke")
  expect story[..whipped].count(happening => happening is :slosh(_)) > 30
  expect story[whipped..].count(happening => happening is :slosh(_)) < 3
  expect not story[..butter].any(happening => happening is :thump(_))
  expect story[butter..].count(happening => happening is :thump(_)) > 30
}

test "each egg, each root and the bell are told once" {
  (hasty, slow) = (story_of(:forward), story_of(:back))
  expect hasty.count(happening => happening == :broken_egg) == 6
  expect hasty.count(happening => happening == :bump(:roots)) == 34
  expect not hasty.has(:bell)
  expect slow.count(happening => happening == :bell) == 1
}

test "the bell rings in the very tick in which the tip is lost" {
  var ride = Ride(Road(:wood)), tip = 0
  while not watch_tick(edit ride, Controls { is_pedaling: true, lean: :back }, bell_seconds)
      .has(:bell) {
    expect not ride.has_arrived()
    tip = delivery_of(ride).tip_pence()
  }

  expect ride.ticks == 60 * ticks_per_second
  expect tip == 5 and delivery_of(ride).tip_pence() == 0
}

test "an order's bell rings once, in the very tick in which she becomes late" {
  order = Order { week: each(1, 4), day: :friday }
  var ride = Ride(order.road()), rings = 0
  while not ride.has_arrived() {
    happened = watch_tick(edit ride, Controls { is_pedaling: true, lean: :back }, order.bell())
    if happened.has(:bell) { rings += 1 }
    expect rings == (if order.is_met(:bell, delivery_of(ride)) { 0 } else { 1 })
  }

  expect rings == 1 and ride.seconds() > 60
}
