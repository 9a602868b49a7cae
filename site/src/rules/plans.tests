// That every order can be filled, and that it takes some riding.
import ../helpers/riders { ticks_per_choice }
import ../helpers/stamps { all_orders }
import ./bicycle { Controls, Lean }
import ./market { delivery_of }
import ./orders { Day, Order }
import ./ride { Ride }
import ./road { Road, Track, track_count }
import ./ticks { ticks_per_second }

// An order's plan gives a track, and then a lean, for each 6 m of its road. A search found these.
const plans = [
  // Week 1
  ("11111111111111122200022221111110000000", "----------------------------------->>>"),
  (
    "222222111122222221111111111100000111111111111",
    ">>>>>--->>-------------------->>>------------",
  ),
  ("22211111111120011110000111002222222111", ">>------------------------------------"),
  (
    "111222111222222221111111111111000111000000000",
    ">>>>>--->----->>->>>-------->>>>>>>----------",
  ),
  ("111111111111100011222222222000", ">>>>>>>>>---<<>>>>>>>>>>>>>>>>"),
  ("111122212111100012000000000000", "-------------------<<<<<<-----"),
  // Week 2
  ("11111111111111111111111111111111111111", "--------------------------------------"),
  (
    "222222221100000000101111110000022222001111000",
    ">>>>>------------->>>>-----------------------",
  ),
  ("00000110000222222221111100000000000222", ">>>-----------------------------------"),
  (
    "111002220000011000100000022210022222222000112",
    ">>>>->>>>>---->>>>--->----->>>>>>------->>>>>",
  ),
  ("100110111111122222222222110000", ">>>><<<<>>>>>->>>>>>>>>>>>>>--"),
  ("222210000000111111222221111222", "<<<-----<<<-------------------"),
  // Week 3
  ("11111111111100011111111111111111111111", "-------------------<<<<---------------"),
  (
    "111111111122211110000222200000222000002220222",
    ">>>>>------>>>>>>>----------->>>>>>----------",
  ),
  ("11111112222222110000000000001122222111", ">>---------------------------->>------"),
  (
    "111111011112002222222111111100012220012222222",
    ">>>>>-->>>>-<>------>--->>>->>>>>>--->>>>>>>>",
  ),
  ("111110000022100111111111222222", "----->>>>>>>>>>>>>>>>>>>>>>>>>"),
  ("111111111122001112221111221111", ">><<<<<<<----<<<<<-------->>>>"),
  // Week 4
  ("11111111111111111111111111111111111111", "--------------------------------------"),
  (
    "111000011100001111001100022000011111111111111",
    ">>>>--->>>---->--------------->>>>>--------->",
  ),
  ("12222222222000000111111111221111111222", ">>>----<---------------------<--------"),
  (
    "111000000222200000011122210000111001111112222",
    ">>>>--->>>>>>>>>--->>>>>>>>>>>>--->>>>----->>",
  ),
  ("111002202000021111112222222220", ">>>>>>>>>>>>>>>>>>>>>>>>>>>-<<"),
  ("111112222200001101011100011101", "---------------------<<<<<<---"),
]

table lean_for(mark: u8) -> Lean {
  '<'  => :back
  '>'  => :forward
  else => :upright
}

// The keys that she's holding, besides Space, and the track that she has picked with them.
data Hand { controls: Controls = Controls { is_pedaling: true }, steering_key: Text? = none }

pub type Stroke = press(key: Text) | release(key: Text) | rest

fn key_for(lean: Lean) -> Text {
  if lean == :back { "left" } else { "right" }
}

// Presses or lets go of one key at most, to get nearer to this track and lean.
fn Hand.reach_for(edit self, track: Track, lean: Lean) -> Stroke {
  if @steering_key.take() is some(key) { return :release(key) }
  if track != @controls.track {
    key = if track < @controls.track { "up" } else { "down" }
    @controls.track += (track - @controls.track).clamp(-1, 1)
    @steering_key = key
    return :press(key)
  }

  held = copy @controls.lean
  if held == lean { return :rest }
  @controls.lean = if held == :upright { lean } else { :upright }
  if held == :upright { :press(key_for(lean)) } else { :release(key_for(held)) }
}

// Returns the finished ride, and what she did in each quarter of a second.
pub fn follow_plan(order: Order) -> (Ride, List<Stroke>) {
  (tracks, leans) = plans[(order.week - 1) * Day.all.size + Int(order.day)]
  var ride = Ride(order.road()), hand = Hand {}, strokes: List<Stroke> = [:press("space")]
  while not ride.has_arrived() {
    if ride.ticks > 0 and ride.ticks % ticks_per_choice == 0 {
      stretch = (ride.bicycle.distance / 6.0).floor().to_int_clamped()
      strokes.push(hand.reach_for(Int(tracks[stretch] - '0'), lean_for(leans[stretch])))
    }

    ride.tick(hand.controls)
  }

  (ride, strokes)
}

test "a rider who changes one key at most in each quarter of a second fills all 24 orders" {
  order = all_orders[each(0..24)]
  (ride, _) = follow_plan(order)
  expect order.is_filled_by(delivery_of(ride))
}

// She may take up her lean `head_start` ticks before she pedals.
fn is_filled_steadily(order: Order, lean: Lean, track: Track, head_start: Int) -> Bool {
  var ride = Ride(order.road())
  for _ in 0..head_start { ride.tick(Controls { lean, track }) }
  while not ride.has_arrived() and ride.seconds() < order.bell() {
    ride.tick(Controls { is_pedaling: true, lean, track })
  }

  ride.has_arrived() and order.is_filled_by(delivery_of(ride))
}

test "without a second try, holding the same keys down one track fills only Mondays" {
  set_time_limit(120s)
  for order in all_orders {
    if order.day == :monday {
      expect is_filled_steadily(order, :upright, 1, 0)
      continue
    }

    for track in 0..track_count {
      expect not is_filled_steadily(order, :upright, track, 0)
      for head_start in [0, ticks_per_second / 8, ticks_per_second / 2, 2 * ticks_per_second] {
        expect not is_filled_steadily(order, :back, track, head_start)
        expect not is_filled_steadily(order, :forward, track, head_start)
      }
    }
  }
}

// The share of their patches in which two roads differ, in percent.
fn difference(one: Road, other: Road) -> Int {
  patches = [0, 1, 2].flat_map(track => one.patches(track).list())
  others = [0, 1, 2].flat_map(track => other.patches(track).list())
  var different = 0
  for index, patch in patches {
    if patch != others[index] { different += 1 }
  }

  100 * different / patches.size
}

test "week 1 has the ordinary roads, and no later road is like any other" {
  for index, order in all_orders {
    road = order.road()
    expect road.country == order.day.country and road.length() == Road(road.country).length()
    if order.week == 1 {
      expect road == Road(road.country)
      continue
    }

    for earlier in all_orders[..index] {
      if earlier.day.country == road.country { expect difference(road, earlier.road()) > 40 }
    }
  }
}
