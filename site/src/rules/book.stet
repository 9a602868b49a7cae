// The order book: which orders have been filled, and which weeks that has opened.
import json { Json }
import ./market { Delivery }
import ./orders { Day, Order, Week, weeks }

pub const stamps_to_open_week = 4

// An order has an entry just when it's stamped.
pub type Book { best_pence: Map<Order, Size> }
  // No ride removes a stamp, lowers a best pay or closes a week.
  claim every method {
    every order: Order {
      (@is_stamped(order) or not old @is_stamped(order))
        and @best_pay(order) >= old @best_pay(order)
    }
  }
  claim every method {
    every week: Week { @is_open(week) or not old @is_open(week) }
  }

pub Book is Json

pub fn Book.new() -> Book {
  claim every order: Order { not result.is_stamped(order) }

  Book { best_pence: Map() }
}

pub fn Book.is_stamped(self, order: Order) -> Bool { @best_pence.has(order) }

// An order that was never filled has paid nothing.
pub fn Book.best_pay(self, order: Order) -> Size { @best_pence.get(order) else 0 }

pub fn Book.enter(edit self, order: Order, delivery: Delivery) {
  claim @is_stamped(order) == (old @is_stamped(order) or order.is_filled_by(delivery))
  claim @best_pay(order) == max(old @best_pay(order), order.pay_for(delivery))
  claim every other: Order {
    other == order or @best_pence.get(other) == (old @best_pence).get(other)
  }

  if order.is_filled_by(delivery) {
    @best_pence[order] = max(@best_pay(order), order.pay_for(delivery))
  }
}

pub fn Book.stamps_in(self, week: Week) -> Int {
  Day.all.count(day => @is_stamped(Order { week, day }))
}

pub fn Book.takings_in(self, week: Week) -> Int {
  Day.all.sum(day => @best_pay(Order { week, day }))
}

pub fn Book.is_open(self, week: Week) -> Bool {
  week == 1 or @stamps_in(week - 1) >= stamps_to_open_week
}

pub fn Book.latest_open_week(self) -> Week {
  weeks.last_where(week => @is_open(week)) else panic("week 1 is always open")
}

pub fn Book.is_full(self) -> Bool { weeks.all(week => @stamps_in(week) == Day.all.size) }
