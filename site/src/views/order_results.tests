import test_tabs { BrowserTab, becomes_true, css, open_blank_tab, wait }
import ../helpers/playing {
  color_in, description_of, hold_to_market, open_book, ride_again, start_order, start_ride,
  take_order, text_of,
}
import ../helpers/stamps { fill, filling }
import ../rules/book { Book }

fn receipt(tab: BrowserTab) -> List<Text> {
  tab.texts(css(".terms :is(dt, dd), .receipt :is(dt, dd)"))
}

test "Monday's order is stamped once, and a miss takes nothing away" with test_tabs {
  set_time_limit(240s)
  tab = start_order("Monday")
  hold_to_market(tab, ["space"])
  expect text_of(tab, "h1, .journey")
    == "“Just what my buns were waiting for!” | Baker, Monday of week 1 · Mill Boardwalk"
  expect receipt(tab).join(" | ")
    == "Butter, 200 g or more | Butter, 250 g | Met | At least 4 eggs | 5 eggs | Met | "
      + "Bell at 60 s | 48 s | Met | Order filled | £4.00 | 12 s early at 5p | £0.60 | Total | £4.60"
  expect text_of(tab, ".breaks").starts_with("An egg broke at")

  // She ignored her second try, and it's too late now.
  at_the_stall = tab.screen()
  tab.press("b")
  expect tab.screen() == at_the_stall

  // An ordinary ride would have hung two rosettes on the bare wood of the counter.
  expect tab.count(css(".rosettes")) == 0
  expect [0.413, 0.587].all(across => color_in(tab, ".stall", across, 0.8) == "#c58642")

  ride_again(tab, ["space"])
  expect text_of(tab, "dd.total") == "£4.60"
  ride_again(tab, ["down", "space"])
  expect receipt(tab).join(" | ")
    == "Butter, 200 g or more | Butter, 196 g | Missed | At least 4 eggs | 4 eggs | Met | "
      + "Bell at 60 s | 48 s | Met | Order not filled | £0.00 | Total | £0.00"
  expect text_of(tab, ".record") == "This order is stamped, and your best pay is £4.60."

  tab.reload()
  expect description_of(tab, "Ride Mill Boardwalk") == "Loose planks along the river · 225 m."
  tab.click("Open the order book")
  expect text_of(tab, ".summary > *, .stamp, .best")
    == "1 of 6 stamps | Takings £4.60 | Filled | Best £4.60"
}

// Tuesday's best pay is £5.25, Thursday's is £6.20 and Friday's is £8.15.
fn earn_a_fourth_stamp() -> BrowserTab {
  var book = Book()
  for (day, early) in [(Day.tuesday, 5), (Day.thursday, 4), (Day.friday, 3)] {
    fill(edit book, 1, day, early: early)
  }

  tab = open_book(saved: book)
  take_order(tab, "Monday")
  hold_to_market(tab, ["space"])
  tab.key_up("space")
  tab
}

test "a fourth stamp opens week 2, and the way back is to the ride's own week" with test_tabs {
  set_time_limit(120s)
  tab = earn_a_fourth_stamp()
  expect text_of(tab, ".record")
    == "This order is stamped, and your best pay is £4.60. Week 2 is open."
  tab.click("Back to the book")
  expect text_of(tab, "[aria-selected=true], .summary > *")
    == "Week 1 | 4 of 6 stamps | Takings £24.20"
  for button in ["Choose a road", "Open the order book"] { tab.click(button) }
  expect text_of(tab, "[aria-selected=true]") == "Week 2"
}

test "at the stall P and M do nothing, and R starts the same order again" with test_tabs {
  set_time_limit(120s)
  tab = earn_a_fourth_stamp()
  at_the_stall = tab.screen()
  for key in ["p", "m"] { tab.press(key) }
  expect tab.screen() == at_the_stall

  tab.press("r")
  expect text_of(tab, ".ride-terms, .meters")
    == "Baker: Butter, 200 g or more · At least 4 eggs · Bell at 60 s | 225 m to market"
  expect tab.is_visible("Turn the sound off")
  for key in ["p", "m"] { tab.press(key) }
  expect tab.is_visible("Ride on") and tab.count(css("[aria-label='Turn the sound on']")) == 1
}

test "the same two rides each miss one of Wednesday's terms" with test_tabs {
  set_time_limit(180s)
  tab = start_order("Wednesday")
  hold_to_market(tab, ["space"])
  expect text_of(tab, ".verdict, dd.total") == "Missed | Met | Met | £0.00"
  expect text_of(tab, "h1") == "“Too heavy. That won’t fit my wrappers.”"
  ride_again(tab, ["down", "space"])
  expect text_of(tab, ".verdict, dd.total") == "Met | Missed | Met | £0.00"
  tab.click("Back to the book")
  expect text_of(tab, ".summary > *") == "0 of 6 stamps | Takings £0.00"
}

test "old records outlast an order, and an ordinary ride stamps nothing" with test_tabs {
  set_time_limit(180s)
  old_records = `{"boardwalk":{"pence":760,"rosettes":["butter","bell"]}}`
  tab = open_blank_tab()
  tab.store(:local, "bests", old_records)
  tab.visit("/")
  tab.set_frame_rate(4)
  expect text_of(tab, ".best") == "Best £7.60" and tab.count(css(".best [title]")) == 2
  tab.click("Open the order book")
  expect tab.count(css(".stamp")) == 0

  // This would win Oak Hollow a record and two rosettes, but it's late for the Squire.
  take_order(tab, "Saturday")
  hold_to_market(tab, ["space", "left"])
  expect text_of(tab, ".verdict") == "Met | Met | Missed"
  expect tab.stored(:local, "bests") == old_records

  for key in ["space", "left"] { tab.key_up(key) }
  for button in ["Back to the book", "Choose a road", "Ride Mill Boardwalk"] { tab.click(button) }
  wait(500ms)
  expect text_of(tab, "[role=timer]") == "Bell in 60 s"
  hold_to_market(tab, ["space"])
  expect text_of(tab, "dd.total") == "£7.60"
  for button in ["Choose a road", "Open the order book"] { tab.click(button) }
  expect text_of(tab, ".summary > *") == "0 of 6 stamps | Takings £0.00"
}

test "a customer is pleased just when the order is filled" (order: Order, delivery: Delivery) {
  thanks = customers_remark(order, filling(order, 1))
  expect (customers_remark(order, delivery) == thanks) == order.is_filled_by(delivery)
}

test "each customer has their own words for each way to miss" {
  var remarks = Set<Text>()
  for day in Day.all {
    order = Order { week: 1, day }
    good = filling(order, 1)
    for delivery in [
      good,
      Delivery { ..good, stage: :runny, grams: 0 },
      Delivery { ..good, stage: :butter, grams: 250 },
      Delivery { ..good, eggs: 0 },
      Delivery { ..good, seconds: order.bell() },
    ] {
      remarks.add(customers_remark(order, delivery))
    }
  }

  // Three jars can't be overdone, and Friday can't be short of eggs.
  expect remarks.size == 6 * 5 - 4
}

test "each customer has their own coat and their own hat, unlike the ordinary one's"
    with test_tabs {
  set_time_limit(300s)
  tab = start_ride(road: "Oak Hollow")
  var coats = Set<Text>(), hats = Set<Text>()
  for rides in 0..=Day.all.size {
    hold_to_market(tab, ["space", "right"])
    coats.add(color_in(tab, ".stall", 0.43, 0.62))
    hats.add(color_in(tab, ".stall", 0.49, 0.32))
    day = Day.all.get(rides) else break
    for key in ["space", "right"] { tab.key_up(key) }
    tab.reload()
    tab.click("Open the order book")
    take_order(tab, day.title)
  }

  expect coats.size == 7 and hats.size == 7
}
