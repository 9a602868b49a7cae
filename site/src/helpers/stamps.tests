// Deliveries that fill orders, and books that have their stamps.
import ../rules/book { Book }
import ../rules/cream { Stage }
import ../rules/market { Delivery }
import ../rules/orders { Day, Order, Week, weeks }

pub const all_orders = weeks.flat_map(week => Day.all.map(day => Order { week, day }))

// A delivery that fills an order, so many seconds early.
pub fn filling(order: Order, early: Int) -> Delivery {
  (stage, grams) = match order.day {
    :tuesday => (Stage.whipped, 0)
    :wednesday => (Stage.butter, 175)
    :thursday => (Stage.thick, 0)
    else => (Stage.butter, 250)
  }

  Delivery { stage, grams, eggs: 6, seconds: order.bell() - early }
}

pub fn fill(edit book: Book, week: Week, day: Day, early: Int = 1) {
  order = Order { week, day }
  book.enter(order, filling(order, early))
}
