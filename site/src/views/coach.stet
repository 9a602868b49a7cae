// One line of advice, which teaches the game as it's played.
import ../game
import ../rules/cream { whole_lump_grams }
import ../rules/ride { Ride }

// Advice about a broken egg stays up for this many meters.
const meters_of_regret = 15

// A lean goes from 0 when she's upright to -1 when she's right back.
const halfway_back = -0.5

pub view Coach() {
  <p class="coach" role="status">{advice_for(game.ride)}</p>
}

fn advice_for(ride: Ride) -> Text {
  cream = ride.jar.cream
  if ride.ticks == 0 {
    return "Hold the pedal to set off. The clock starts when you do."
  }

  if has_just_broken_egg(ride) {
    if ride.eggs.whole == 0 { return "That was the last egg. Now there’s nothing to lose." }
    if ride.lean_at_break < halfway_back {
      return "Too hard, even leaning back! Steer ↑ ↓ around the biggest bumps."
    }

    return "Too hard! Lean back ← over big bumps to spare the eggs."
  }

  match cream.stage {
    :runny if cream.percent_through(:runny) < 10 =>
      "Smooth road churns nothing. Steer ↑ ↓ onto the bumps."
    :runny => "It’s sloshing! Lean back ← over roots to spare the eggs."
    :thick => "It’s thickening. Lean forward → to sprint, but only where it’s smooth."
    :whipped => "It has gone almost still. Keep bumping, and it will break."
    :butter if cream.butter_grams() < whole_lump_grams =>
      "Butter! Hold on tight, and keep it thumping to gather a full pat."
    :butter => "That’s a full pat. Take the smoothest way to market."
  }
}

fn has_just_broken_egg(ride: Ride) -> Bool {
  meter = ride.trace.meters_of_breaks().last() else return false
  ride.trace.samples.size - meter <= meters_of_regret
}
