import test_tabs { BrowserTab, css, wait }
import ../helpers/plans { follow_plan }
import ../helpers/playing { color_in, open_book, shrink, strike, take_order, text_of }
import ../helpers/stamps { all_orders, fill }
import ../rules/book { Book }
import ../rules/orders { Order }

with test_tabs

// Each stamp pays 5p over its price, and the prices of a week come to £39.
fn book_without(left: [Order]) -> Book {
  var book = Book()
  for order in all_orders {
    if not left.has(order) { fill(edit book, order.week, order.day) }
  }

  book
}

// Plays each tab's order with the keys of its plan, all at once.
fn play_plans(rides: [(BrowserTab, Order)]) {
  for (tab, order) in rides {
    shrink(tab)
    take_order(tab, order.day.title)
  }

  plans = rides.map(ride => follow_plan(ride.1).1)
  beats = plans.map(plan => plan.size).max() else return
  var waited = 0
  for beat in 0..beats {
    for index, (tab, _) in rides {
      some(some(stroke)) = plans[index].get(beat) else continue

      // A few long waits are quicker than many short ones.
      if beat > waited { wait(250ms * (beat - waited)) }
      waited = beat
      strike(tab, stroke)
    }
  }

  wait(250ms * (beats + 2 - waited))
}

test "two tabs fill the last two orders at once, and both celebrate" {
  set_time_limit(240s)
  last = [Order { week: 4, day: :thursday }, Order { week: 4, day: :saturday }]
  (one, other) = (open_book(saved: book_without(last)), open_book())
  expect one.count(css(".celebration")) == 0
  play_plans([(one, last[0]), (other, last[1])])

  // Thursday's thick cream is 2 s early, and Saturday's butter is 5 s early.
  expect [one, other].map(tab => text_of(tab, "dd.total")) == ["£6.10", "£10.25"]
  cheers = "All 24 stamps! The whole town cheers. Your takings are £157.45."
  expect [one, other].all(tab => text_of(tab, ".celebration p") == cheers)

  one.reload()
  one.click("Open the order book")
  expect text_of(one, ".celebration p, .summary > *") == "{cheers} | 6 of 6 stamps | Takings £39.55"
}

test "23 stamps earn no celebration, and 24 bring out the customers, on a phone too" {
  expect open_book(saved: book_without(all_orders[..1])).count(css(".celebration")) == 0
  tab = open_book(saved: book_without([]))
  tab.resize(360, 640)
  wait(250ms)
  expect not tab.overflows_horizontally(css("html"))

  // These are the coats of the confectioner and the Squire's cook.
  expect [1.2, 5.2].map(place => color_in(tab, ".cheering", place / 6.0, 0.95))
    == ["#e58aa8", "#2f4668"]
}
