// One line of advice, which teaches the game as it's played.
import ../game
import ../rules/cream { whole_lump_grams }
import ../rules/market { Delivery, EggCount, delivery_of }
import ../rules/orders { Order, wanted_on }
import ../rules/ride { Ride }

// Advice about a broken egg stays up for this many meters.
const meters_of_regret = 15

// A lean goes from 0 when she's upright to -1 when she's right back.
const halfway_back = -0.5

pub view Coach() {
  live eggs_on_offer = game.outing.offer()?.snapshot.eggs.whole

  <p class="note coach" role="status">
    {advice_for(game.ride, order: game.order, eggs_on_offer: @eggs_on_offer)}
  </p>
}

// `eggs_on_offer` is how many she'd have after a second try, if one is on offer.
fn advice_for(ride: Ride, order: Order? = none, eggs_on_offer: EggCount? = none) -> Text {
  cream = ride.jar.cream
  if order is some(taken) and eggs_on_offer is some(eggs) {
    if is_saved_by(eggs, taken, delivery_of(ride)) { return "Too few eggs! Take your second try." }
  }

  if order is some(taken) and why_lost(taken, delivery_of(ride)) is some(reason) {
    return "{reason} Pause, and start again."
  }

  if ride.ticks == 0 {
    return "Hold the pedal to set off. The clock starts when you do."
  }

  if has_just_broken_egg(ride) {
    if ride.eggs.whole == 0 { return "That was the last egg. Now there’s nothing to lose." }
    if ride.lean_at_break < halfway_back {
      return "Too hard, even leaning back! Steer ↑ ↓ around the biggest bumps."
    }

    return "Too hard! Lean back ← over big bumps to spare the eggs."
  }

  if order is some(taken) and advice_on_jar(taken, delivery_of(ride)) is some(advice) {
    return advice
  }

  match cream.stage {
    :runny if cream.percent_through(:runny) < 10 =>
      "Smooth road churns nothing. Steer ↑ ↓ onto the bumps."
    :runny => "It’s sloshing! Lean back ← over roots to spare the eggs."
    :thick => "It’s thickening. Lean forward → to sprint, but only where it’s smooth."
    :whipped => "It has gone almost still. Keep bumping, and it will break."
    :butter if cream.butter_grams() < whole_lump_grams =>
      "Butter! Hold on tight, and keep it thumping to gather a full pat."
    :butter => "That’s a full pat. Take the smoothest way to market."
  }
}

// A second try brings back eggs, but neither the jar nor the clock.
fn is_saved_by(eggs: EggCount, order: Order, so_far: Delivery) -> Bool {
  not order.is_met(:eggs, so_far) and why_lost(order, Delivery { ..so_far, eggs }) is none
}

// Any of these means that the order can't be filled by riding on.
fn why_lost(order: Order, so_far: Delivery) -> Text? {
  if order.doneness_of(so_far) == :overdone { return "The jar is overdone for this order." }
  if not order.is_met(:eggs, so_far) { return "Too few eggs are left for this order." }
  if not order.is_met(:bell, so_far) { return "The bell has rung for this order." }
  none
}

// This is none where an ordinary ride's advice suits the order too.
fn advice_on_jar(order: Order, so_far: Delivery) -> Text? {
  if order.is_met(:jar, so_far) { return "That’s the order. Take the smoothest way to market." }
  if so_far.stage == :butter and wanted_on(order.day) is :butter(least, _) {
    return "Butter! Hold on tight, and keep it thumping to gather {least} g."
  }

  none
}

fn has_just_broken_egg(ride: Ride) -> Bool {
  meter = ride.trace.meters_of_breaks().last() else return false
  ride.trace.latest_meter - meter < meters_of_regret
}
