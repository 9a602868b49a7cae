import json
import test_tabs { BrowserTab, css, wait }
import ../helpers/playing {
  color_in, description_of, open_book, shrink, start_order, take_order, text_of,
}
import ../helpers/stamps { fill }
import ../rules/book { Book }

with test_tabs

fn turn_to(tab: BrowserTab, week: Week) { tab.click(css("[role=tab]:nth-of-type({week})")) }

// The best pay is £4.60, £5.25 and £6.20.
fn three_stamps() -> Book {
  var book = Book()
  for (day, early) in [(Day.monday, 12), (Day.tuesday, 5), (Day.thursday, 4)] {
    fill(edit book, 1, day, early: early)
  }

  book
}

test "a fresh book has week 1's six orders, and no stamps" {
  tab = open_book()
  expect tab.texts(css(".order-card h2")) == [
    "Monday Baker", "Tuesday Confectioner", "Wednesday Grocer", "Thursday Tea room",
    "Friday Innkeeper", "Saturday Squire’s cook",
  ]
  expect Day.all.map(day => description_of(tab, "Ride {day.title}’s order")) == [
    "Butter, 200 g or more · At least 4 eggs · Bell at 60 s Mill Boardwalk, 225 m Pays £4.00",
    "Whipped cream · All 6 eggs · Bell at 55 s Dairy Lane, 270 m Pays £5.00",
    "Butter, 150 to 200 g · At least 5 eggs · Bell at 52 s Mill Boardwalk, 225 m Pays £6.00",
    "Thick cream · All 6 eggs · Bell at 50 s Dairy Lane, 270 m Pays £6.00",
    "Any butter · No eggs needed · Bell at 39 s Oak Hollow, 180 m Pays £8.00",
    "Butter, 250 g · All 6 eggs · Bell at 52 s Oak Hollow, 180 m Pays £10.00",
  ]
  expect text_of(tab, ".summary > *") == "0 of 6 stamps | Takings £0.00"
  expect tab.attribute(css(".friday .map"), "aria-label")
    == "A map of Oak Hollow. Top track: roots 12 to 24 m, cobbles 33 to 48 m, roots 54 to 69 m, "
      + "planks 78 to 93 m, roots 99 to 114 m, cobbles 120 to 132 m, roots 135 to 147 m, "
      + "planks 153 to 168 m. Middle track: planks 15 to 27 m, roots 33 to 45 m, "
      + "planks 54 to 69 m, roots 75 to 87 m, cobbles 93 to 108 m, roots 114 to 129 m, "
      + "planks 135 to 150 m, roots 153 to 165 m. Bottom track: cobbles 12 to 27 m, "
      + "planks 36 to 51 m, roots 57 to 66 m, cobbles 72 to 84 m, roots 90 to 105 m, "
      + "planks 111 to 126 m, roots 132 to 144 m, cobbles 147 to 168 m."
}

test "week 2 says what opens it, until another tab fills a fourth order" {
  var book = three_stamps()
  tab = open_book(saved: book)
  expect text_of(tab, ".summary > *") == "3 of 6 stamps | Takings £16.05"
  expect text_of(tab, ".best") == "Best £4.60 | Best £5.25 | Best £6.20"
  expect description_of(tab, "Ride Tuesday’s order").ends_with("Pays £5.00 Filled Best £5.25")
  turn_to(tab, 2)
  expect text_of(tab, ".closed")
    == "Fill 4 different orders of week 1 to open week 2. You have filled 3."
  expect tab.count(css(".order-card")) == 0

  fill(edit book, 1, :monday, early: 15)
  fill(edit book, 1, :friday, early: 3)
  tab.store(:local, "book", json.encode(book))
  expect text_of(tab, "[role=tab]") == "Week 1 | Week 2 | Week 3 (closed) | Week 4 (closed)"
  expect text_of(tab, ".summary > *") == "0 of 6 stamps | Takings £0.00"
  turn_to(tab, 1)
  expect text_of(tab, ".takings") == "Takings £24.35"
}

test "week 2's Friday has another map of Oak Hollow, and an earlier bell" {
  var book = three_stamps()
  fill(edit book, 1, :friday)

  // The book opens at the latest week. At 100 m the middle track had cobbles, and now has roots.
  tab = open_book(saved: book)
  wait(250ms)
  expect text_of(tab, ".friday :is(.terms, .road)")
    == "Any butter · No eggs needed · Bell at 38 s | Oak Hollow, 180 m"
  expect color_in(tab, ".friday .map", 31.5 / 60.0, 0.5) == "#5c3a24"
  turn_to(tab, 1)
  wait(250ms)
  expect color_in(tab, ".friday .map", 31.5 / 60.0, 0.5) == "#8793a3"

  turn_to(tab, 2)
  take_order(tab, "Friday")
  expect text_of(tab, ".progress span") == "180 m to market | Bell in 38 s"
  expect color_in(tab, ".route", 31.5 / 60.0, 0.5) == "#5c3a24"

  // An ordinary ride afterward has the ordinary map and bell.
  for button in ["Pause", "Back to the book", "Choose a road", "Ride Oak Hollow"] {
    tab.click(button)
  }

  wait(250ms)
  expect text_of(tab, ".progress span") == "180 m to market | Bell in 60 s"
  expect color_in(tab, ".route", 31.5 / 60.0, 0.5) == "#8793a3"
}

test "starting again keeps the order, and an abandoned ride records nothing" {
  tab = start_order("Friday")
  shrink(tab)
  for keys in [["r"], ["p", "r"], ["p"]] {
    tab.key_down("space")
    wait(1250ms)
    tab.key_up("space")
    expect text_of(tab, "[role=timer]") == "Bell in 38 s"
    for key in keys { tab.press(key) }
    if keys == ["p"] { tab.click("Start again") }
    expect text_of(tab, ".progress span") == "180 m to market | Bell in 39 s"
    wait(500ms)
  }

  tab.click("Pause")
  tab.click("Back to the book")
  expect tab.is_focused(css("h1"))
  expect text_of(tab, ".summary > *") == "0 of 6 stamps | Takings £0.00"
  expect tab.stored(:local, "book") is none and tab.stored(:local, "bests") is none
}

test "every week of the book fits a phone" {
  var book = three_stamps()
  fill(edit book, 1, :saturday)
  tab = open_book(saved: book)
  for width in [320, 360, 390] {
    tab.resize(width, 640)
    for week in [1, 2, 3] {
      turn_to(tab, week)
      expect not tab.overflows_horizontally(css("html"))
      expect not tab.overflows_horizontally(css("[role=tablist]"))
      for box in tab.bounding_boxes(css(".book :is(button, p, h2, canvas, .stamp, .best)")) {
        expect 8.0 < box.x and box.x + box.width < F64(width) - 8.0
      }
    }
  }
}
