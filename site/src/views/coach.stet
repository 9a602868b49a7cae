// One line of advice, which teaches the game as it's played.
import ../game
import ../rules/cream { Cream, whole_lump_grams }
import ../rules/market { Delivery, EggCount, delivery_of }
import ../rules/orders { Order, wanted_on }
import ../rules/ride { Ride }

// Advice about a broken egg stays up for this many meters.
const meters_of_regret = 15

// A lean goes from 0 when she's upright to -1 when she's right back.
const halfway_back = -0.5

pub view Coach() {
  live eggs_on_offer = game.outing.offer()?.snapshot.rig.eggs.whole
  live advice = match game.order {
    none => ordinary_advice(game.ride)
    some(order) => advice_for_order(game.ride, order, @eggs_on_offer)
  }

  <p class="note coach" role="status">{@advice}</p>
}

// In this function and the next, the first advice that applies outranks the rest.
fn ordinary_advice(ride: Ride) -> Text {
  if advice_on_riding(ride) is some(advice) { return advice }
  advice_on_cream(ride.jar.cream)
}

// `eggs_on_offer` is how many she'd have after a second try, if one is on offer.
fn advice_for_order(ride: Ride, order: Order, eggs_on_offer: EggCount?) -> Text {
  so_far = delivery_of(ride)
  if advice_on_lost_order(order, so_far, eggs_on_offer) is some(advice) { return advice }
  if advice_on_riding(ride) is some(advice) { return advice }
  if advice_on_wanted_jar(order, so_far) is some(advice) { return advice }
  advice_on_cream(ride.jar.cream)
}

// This is none while riding on can still fill the order.
fn advice_on_lost_order(order: Order, so_far: Delivery, eggs_on_offer: EggCount?) -> Text? {
  if order.doneness_of(so_far) == :overdone { return give_up("The jar is overdone") }
  if not order.is_met(:eggs, so_far) {
    if is_saved_by(eggs_on_offer, order, so_far) { return "Too few eggs! Take your second try." }
    return give_up("Too few eggs are left")
  }

  if not order.is_met(:bell, so_far) { return give_up("The bell has rung") }
  none
}

fn give_up(reason: Str) -> Text { "{reason} for this order. Pause, and start again." }

// A second try brings back eggs, but not the clock.
fn is_saved_by(eggs_on_offer: EggCount?, order: Order, so_far: Delivery) -> Bool {
  eggs = eggs_on_offer else return false
  order.is_met(:eggs, Delivery { ..so_far, eggs }) and order.is_met(:bell, so_far)
}

// This is none once she has set off, unless an egg has just broken.
fn advice_on_riding(ride: Ride) -> Text? {
  if ride.ticks == 0 {
    return "Hold the pedal to set off. The clock starts when you do."
  }

  if not has_just_broken_egg(ride) { return none }
  if ride.rig.eggs.whole == 0 { return "That was the last egg. Now there’s nothing to lose." }
  if ride.rig.lean_at_break < halfway_back {
    return "Too hard, even leaning back! Steer ↑ ↓ around the biggest bumps."
  }

  "Too hard! Lean back ← over big bumps to spare the eggs."
}

fn has_just_broken_egg(ride: Ride) -> Bool {
  meter = ride.trace.meters_of_breaks().last() else return false
  ride.trace.latest_meter - meter < meters_of_regret
}

// This is none where an ordinary ride's advice on the cream suits the order too.
fn advice_on_wanted_jar(order: Order, so_far: Delivery) -> Text? {
  if order.is_met(:jar, so_far) { return "That’s the order. Take the smoothest way to market." }
  if so_far.stage == :butter and wanted_on(order.day) is :butter(least, _) {
    return "Butter! Hold on tight, and keep it thumping to gather {least} g."
  }

  none
}

fn advice_on_cream(cream: Cream) -> Text {
  match cream.stage {
    :runny if cream.percent_through(:runny) < 10 =>
      "Smooth road churns nothing. Steer ↑ ↓ onto the bumps."
    :runny => "It’s sloshing! Lean back ← over roots to spare the eggs."
    :thick => "It’s thickening. Lean forward → to sprint, but only where it’s smooth."
    :whipped => "It has gone almost still. Keep bumping, and it will break."
    :butter if cream.butter_grams() < whole_lump_grams =>
      "Butter! Hold on tight, and keep it thumping to gather a full pat."
    :butter => "That’s a full pat. Take the smoothest way to market."
  }
}
