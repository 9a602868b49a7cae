// Rides that are planned in advance, and the keys that carry them out.
import ../rules/bicycle { Controls, Lean }
import ../rules/orders { Day, Order }
import ../rules/ride { Ride }
import ./riders { ticks_per_choice }

// A plan gives a track, and then a lean, for each step of a ride. She pedals all the way.
pub data Plan { tracks: Text, leans: Text }

fn Plan.new(tracks: Str, leans: Str) -> Plan { Plan { tracks, leans } }

table lean_for(mark: u8) -> Lean {
  '<'  => :back
  '>'  => :forward
  else => :upright
}

pub fn Plan.steps(self) -> List<Controls> {
  List.filled_by(@tracks.size, step => Controls {
    is_pedaling: true,
    lean: lean_for(@leans[step]),
    track: Int(@tracks[step] - '0'),
  })
}

// Each step is a second. On Oak Hollow these 44 fill the pat by 37 s, and break eggs at 40 s and at
// 42.5 s.
pub const two_breaks = Plan(
  "12222211101221111122100121001110012101210012",
  ">-------<<-<--<-----<<<<<--<-<<<<<--<<<><---",
)

// Each step is 6 m of the order's road. A search found these.
const order_plans = [
  // Week 1
  Plan("11111111111111122200022221111110000000", "----------------------------------->>>"),
  Plan(
    "222222111122222221111111111100000111111111111",
    ">>>>>--->>-------------------->>>------------",
  ),
  Plan("22211111111120011110000111002222222111", ">>------------------------------------"),
  Plan(
    "111222111222222221111111111111000111000000000",
    ">>>>>--->----->>->>>-------->>>>>>>----------",
  ),
  Plan("111111111111100011222222222000", ">>>>>>>>>---<<>>>>>>>>>>>>>>>>"),
  Plan("111122212111100012000000000000", "-------------------<<<<<<-----"),
  // Week 2
  Plan("11111111111111111111111111111111111111", "--------------------------------------"),
  Plan(
    "222222221100000000101111110000022222001111000",
    ">>>>>------------->>>>-----------------------",
  ),
  Plan("00000110000222222221111100000000000222", ">>>-----------------------------------"),
  Plan(
    "111002220000011000100000022210022222222000112",
    ">>>>->>>>>---->>>>--->----->>>>>>------->>>>>",
  ),
  Plan("100110111111122222222222110000", ">>>><<<<>>>>>->>>>>>>>>>>>>>--"),
  Plan("222210000000111111222221111222", "<<<-----<<<-------------------"),
  // Week 3
  Plan("11111111111100011111111111111111111111", "-------------------<<<<---------------"),
  Plan(
    "111111111122211110000222200000222000002220222",
    ">>>>>------>>>>>>>----------->>>>>>----------",
  ),
  Plan("11111112222222110000000000001122222111", ">>---------------------------->>------"),
  Plan(
    "111111011112002222222111111100012220012222222",
    ">>>>>-->>>>-<>------>--->>>->>>>>>--->>>>>>>>",
  ),
  Plan("111110000022100111111111222222", "----->>>>>>>>>>>>>>>>>>>>>>>>>"),
  Plan("111111111122001112221111221111", ">><<<<<<<----<<<<<-------->>>>"),
  // Week 4
  Plan("11111111111111111111111111111111111111", "--------------------------------------"),
  Plan(
    "111000011100001111001100022000011111111111111",
    ">>>>--->>>---->--------------->>>>>--------->",
  ),
  Plan("12222222222000000111111111221111111222", ">>>----<---------------------<--------"),
  Plan(
    "111000000222200000011122210000111001111112222",
    ">>>>--->>>>>>>>>--->>>>>>>>>>>>--->>>>----->>",
  ),
  Plan("111002202000021111112222222220", ">>>>>>>>>>>>>>>>>>>>>>>>>>>-<<"),
  Plan("111112222200001101011100011101", "---------------------<<<<<<---"),
]

// The keys that she's holding, besides the pedal, and the track that she has picked with them.
pub data Hand { controls: Controls = Controls { is_pedaling: true }, steering_key: Text? = none }

pub type Stroke = press(key: Text) | release(key: Text)

fn key_for(lean: Lean) -> Text {
  if lean == :back { "left" } else { "right" }
}

// Presses or lets go of one key, to get nearer to what's wanted. It's none once she's there.
pub fn Hand.reach_for(edit self, wanted: Controls) -> Stroke? {
  if @steering_key.take() is some(key) { return :release(key) }
  if wanted.track != @controls.track {
    key = if wanted.track < @controls.track { "up" } else { "down" }
    @controls.track += (wanted.track - @controls.track).clamp(-1, 1)
    @steering_key = key
    return :press(key)
  }

  held = copy @controls.lean
  if held == wanted.lean { return none }
  @controls.lean = if held == :upright { wanted.lean } else { :upright }
  if held == :upright { :press(key_for(wanted.lean)) } else { :release(key_for(held)) }
}

// Returns the finished ride, and what she did in each quarter of a second.
pub fn follow_plan(order: Order) -> (Ride, List<Stroke?>) {
  steps = order_plans[(order.week - 1) * Day.all.size + Int(order.day)].steps()
  var ride = Ride(order.road()), hand = Hand {}, strokes: List<Stroke?> = [some(:press("space"))]
  while not ride.has_arrived() {
    if ride.ticks > 0 and ride.ticks % ticks_per_choice == 0 {
      strokes.push(
        hand.reach_for(steps[(ride.rig.bicycle.distance / 6.0).floor().to_int_clamped()])
      )
    }

    ride.tick(hand.controls)
  }

  (ride, strokes)
}
