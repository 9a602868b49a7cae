import ../helpers/stamps { fill, filling }

fn open_weeks(book: Book) -> List<Week> { weeks.filter(week => book.is_open(week)) }

test "a fourth different order opens the next week, and the takings add up the best pay" {
  var book = Book()
  fill(edit book, 1, :monday, early: 12)
  fill(edit book, 1, :tuesday, early: 5)
  fill(edit book, 1, :thursday, early: 4)
  expect book.takings_in(1) == 1605 and open_weeks(book) == [1]
  fill(edit book, 1, :monday, early: 15)
  expect book.takings_in(1) == 1620 and open_weeks(book) == [1]
  fill(edit book, 1, :friday, early: 3)
  expect book.takings_in(1) == 2435 and open_weeks(book) == [1, 2]
  expect book.takings_in(2) == 0
}

test "the book is full only with its last stamp, whichever that is" (last: Order) {
  var book = Book()
  for week in weeks {
    for day in Day.all {
      if Order { week, day } != last { fill(edit book, week, day) }
    }
  }

  expect not book.is_full()
  fill(edit book, last.week, last.day)
  expect book.is_full()
}

// A ride that's no seconds early is late.
type Earliness = Int where -3 <= it <= 12

test "after any rides, the saved book agrees with a plain list of them" (
  rides: List<(Order, Earliness)>,
) {
  var book = Book()
  for (order, early) in rides {
    book.enter(order, filling(order, early))
    book = json.decode<Book>(json.encode(book))
  }

  var filled_last_week = 4
  for week in weeks {
    pays = Day.all.filter_map(day => {
      earliest =
        rides.filter(ride => ride.0 == Order { week, day } and ride.1 > 0).map(ride => ride.1).max()
      earliest.map(early => [400, 500, 600, 600, 800, 1000][Int(day)] + 5 * early)
    })

    expect book.stamps_in(week) == pays.size and book.takings_in(week) == pays.sum()
    expect book.is_open(week) == (filled_last_week >= 4)
    filled_last_week = pays.size
  }
}
