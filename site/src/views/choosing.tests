import json
import test_tabs { css, open_tab, wait }
import ../helpers/playing { color_in, description_of, hold_to_market, start_ride, text_of }
import ../rules/best { Best }
import ../rules/market { Rosette }
import ../rules/surface { Surface }

with test_tabs

test "each road is as long as the first screen says" {
  (title, meters) = each(("Dairy Lane", 270), ("Mill Boardwalk", 225), ("Oak Hollow", 180))
  tab = open_tab("/")
  expect tab.has_text(css("[aria-label='Ride {title}'] .advice"), "{meters} m")
  tab.click("Ride {title}")
  expect text_of(tab, ".meters") == "{meters} m to market"
}

test "pointing at a road shows its country" {
  tab = open_tab("/")
  wait(100ms)
  expect color_in(tab, ".scene", 0.3, 0.815) == "#82b258"
  tab.hover("Ride Oak Hollow")
  wait(100ms)
  expect color_in(tab, ".scene", 0.3, 0.815) == "#80883f"
}

test "Space chooses a road without pedaling off" {
  tab = open_tab("/")
  tab.set_frame_rate(4)
  tab.press_in("Ride Oak Hollow", "space")
  wait(2s)
  expect text_of(tab, ".progress span") == "180 m to market | Bell in 60 s"
}

test "on a phone, the panel fits, and leaves the rider in sight" {
  tab = open_tab("/")
  tab.resize(360, 640)
  expect not tab.overflows_horizontally(css("html"))
  expect tab.bounding_box(css(".choosing")).y > tab.bounding_box(css(".scene")).height * 0.75
}

test "a rosette that has been won is named without a mouse" {
  tab = open_tab("/")
  tab.store(:local, "bests", `{"wood": {"pence": 700, "rosettes": ["eggs"]}}`)
  expect tab.has_text(css(".choosing li"), "Every egg whole")
}

test "the legend and a road's description name just the rosettes that are shown, on any road" {
  set_time_limit(120s)
  tab = open_tab("/")
  tab.set_frame_rate(4)
  for road in Country.all {
    for choice in 0..8 {
      won = Rosette.all.filter(rosette => (choice >> Int(rosette)) % 2 == 1)
      tab.store(:local, "bests", "\{\"{road.name}\": {json.encode(Best { rosettes: won })}}")
      expect tab.count(css("[title]")) == won.size
      expect tab.texts(css("li"))[Surface.all.size..] == won.map(rosette => "{rosette.label}")
      for other in Country.all {
        heard = description_of(tab, "Ride {other.title}")
        expect heard.contains("Best £0.00") == (other == road)
        expect Rosette.all.filter(rosette => heard.contains(rosette.label))
          == won.filter(_ => other == road)
      }
    }
  }
}

test "a screen reader is told of the record that a ride has just set" {
  set_time_limit(120s)
  tab = start_ride(road: "Mill Boardwalk")
  hold_to_market(tab, ["space"])
  tab.click("Choose a road")
  expect description_of(tab, "Ride Mill Boardwalk")
    == "Loose planks along the river · 225 m. Best £7.60. "
      + "Rosettes: A full pat of butter, Butter before the bell."
  expect description_of(tab, "Ride Dairy Lane") == "The long way, over kindly cobbles · 270 m."
}
