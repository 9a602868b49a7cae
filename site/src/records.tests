import test_tabs { BrowserTab, becomes_true, css, open_blank_tab }
import ./helpers/playing { hold_to_market, shrink, start_ride, text_of }

with test_tabs

fn best_on_button(tab: BrowserTab, road: Str) -> Text {
  text_of(tab, "[aria-label='Ride {road}'] .best")
}

test "a poorer ride keeps the best takings, and adds its rosette to those already won" {
  set_time_limit(120s)
  tab = start_ride(road: "Oak Hollow")
  tab.store(:local, "bests", `{"wood": {"pence": 700, "rosettes": ["eggs"]}}`)
  hold_to_market(tab, ["space"])
  expect text_of(tab, "dd.total, .record") == "£4.98 | Your best on this road is £7.00."

  tab.reload()
  expect text_of(tab, ".best") == "Best £7.00"
  expect best_on_button(tab, "Oak Hollow") == "Best £7.00"
  expect tab.count(css(".best [title]")) == 2
  expect tab.count(css(".best [title='Every egg whole'], .best [title='Butter before the bell']"))
    == 2
}

test "two tabs that ride at once each keep their own road's record" {
  set_time_limit(120s)
  tabs = [start_ride(road: "Oak Hollow"), start_ride(road: "Mill Boardwalk")]
  for tab in tabs {
    shrink(tab)
    tab.key_down("space")
  }

  expect becomes_true(100s, () => tabs.all(tab => tab.count(css(".market")) == 1))
  tabs[0].reload()
  expect tabs[0].count(css(".best")) == 2
  expect best_on_button(tabs[0], "Oak Hollow") == "Best £4.98"
  expect best_on_button(tabs[0], "Mill Boardwalk") == "Best £7.60"
}

test "records that can't be read don't stop the game" {
  tab = open_blank_tab()
  tab.store(:local, "bests", `{"wood": {"pence": -3}}`)
  tab.visit("/")
  expect tab.count(css(".best")) == 0
  tab.click("Ride Oak Hollow")
  expect text_of(tab, ".meters") == "180 m to market"
}

test "a book that can't be read doesn't stop the game, or hide the roads' records" {
  tab = open_blank_tab()
  tab.store(:local, "bests", `{"wood": {"pence": 700}}`)
  tab.store(:local, "book", `{"best_pence": [[{"week": 9, "day": "monday"}, 460]]}`)
  tab.visit("/")
  expect text_of(tab, ".best") == "Best £7.00"
  tab.click("Open the order book")
  expect text_of(tab, ".summary > *") == "0 of 6 stamps | Takings £0.00"
}
