import test_tabs { css, wait }
import ../helpers/playing {
  color_in, hold_to_market, ride_again, row_of_marker, start_ride, text_of,
}

// This is the first ride in README.md.
test "holding Space down Dairy Lane brings a small pat and every egg" with test_tabs {
  set_time_limit(120s)
  tab = start_ride()
  hold_to_market(tab, ["space"])
  expect text_of(tab, "h1, .journey")
    == "“Real butter! Is there any more of it?” | Dairy Lane in 56 seconds"
  expect text_of(tab, "dt") == "Butter, 146 g at 2p | 6 eggs at 40p | Tip, 4 s early at 5p | Total"
  expect text_of(tab, "dd") == "£2.92 | £2.40 | £0.20 | £5.52"
  expect text_of(tab, ".record, .won")
    == "That’s your best on this road. | Every egg whole | Butter before the bell"
}

test "a poorer ride is reminded of the best on its road" with test_tabs {
  set_time_limit(120s)
  tab = start_ride(road: "Oak Hollow")
  hold_to_market(tab, ["space"])
  expect text_of(tab, "dt").starts_with("Butter, 199 g at 2p | 0 eggs at 40p")
  expect text_of(tab, "h1, dd.total") == "“Butter, and an omelette that I didn’t order.” | £4.98"

  ride_again(tab, ["space", "right"])
  expect text_of(tab, "dt").starts_with("Whipped cream")
  expect text_of(tab, "h1, dd.total, .record")
    == "“A few more bumps, and that would have been butter.” | £0.80 | "
      + "Your best on this road is £4.98."
}

test "butter and a broken egg are on both the receipt and the counter" with test_tabs {
  set_time_limit(120s)
  tab = start_ride(road: "Mill Boardwalk")
  hold_to_market(tab, ["space"])
  expect text_of(tab, ".journey") == "Mill Boardwalk in 48 seconds"
  expect text_of(tab, "dt") == "Butter, 250 g at 2p | 5 eggs at 40p | Tip, 12 s early at 5p | Total"
  expect text_of(tab, "dd") == "£5.00 | £2.00 | £0.60 | £7.60"
  expect text_of(tab, ".record") == "That’s your best on this road."
  expect text_of(tab, ".won") == "A full pat of butter | Butter before the bell"

  // These are the pat, the fifth egg, the sixth egg's yolk, and the places of the three rosettes.
  expect color_in(tab, ".stall", 0.175, 0.56) == "#ffd23f"
  expect color_in(tab, ".stall", 0.812, 0.625) == "#fff6e6"
  expect color_in(tab, ".stall", 0.853, 0.616) == "#ffae1a"
  expect [0.413, 0.5, 0.587].map(across => color_in(tab, ".stall", across, 0.8))
    == ["#e0a410", "#c58642", "#b8382e"]

  // Leaning both ways cancels out, and a ride that equals the best is called the best.
  expect text_of(tab, "h1") == "“Fine butter! A pity about the eggs.”"
  results = text_of(tab, ".results")
  ride_again(tab, ["space", "left", "right"])
  expect text_of(tab, ".results") == results
}

test "a reckless sprint delivers no butter, and the next ride starts afresh" with test_tabs {
  set_time_limit(120s)
  tab = start_ride(road: "Oak Hollow")
  hold_to_market(tab, ["space", "right", "up"])
  expect text_of(tab, "dt") == "Whipped cream | 0 eggs at 40p | No tip without butter | Total"
  expect text_of(tab, "dd") == "£0.80 | £0.00 | £0.00 | £0.80"

  // Letting go of Space doesn't press a button of the results.
  tab.key_repeat("space")
  tab.key_up("space")
  tab.click("Ride again")
  wait(1s)
  expect text_of(tab, "h2, .progress span")
    == "Runny cream | 6 eggs | 180 m to market | Bell in 60 s"
  expect tab.count(css(".held")) == 0
  expect row_of_marker(tab, length: 180.0) == 1

  // The track that she had picked is forgotten too.
  tab.key_down("space")
  wait(1s)
  expect row_of_marker(tab, length: 180.0) == 1
}

test "a cautious ride misses the bell, and can go back for another road" with test_tabs {
  set_time_limit(120s)
  tab = start_ride(road: "Oak Hollow")
  hold_to_market(tab, ["space", "left"])
  expect text_of(tab, "h1") == "“Perfect, though my toast has gone cold.”"
  expect text_of(tab, "dt") == "Butter, 250 g at 2p | 6 eggs at 40p | No tip after the bell | Total"
  expect text_of(tab, "dd.total") == "£7.40"
  tab.click("Choose a road")
  tab.click("Ride Dairy Lane")
  expect text_of(tab, ".meters") == "270 m to market"
}

test "the customer's highest praise is for all three rosettes" (delivery: Delivery) {
  is_perfect = Rosette.all.all(rosette => delivery.wins(rosette))
  expect remark_on(delivery).starts_with("The best") == is_perfect
}

expect remark_on(Delivery { stage: :butter, grams: 250, eggs: 6, seconds: 59 })
  .starts_with("The best")
