// The keys that do something once, unlike those that are held to ride.
import widgets/shortcuts { Command }
import ./controls { move_for_key }
import ./game { Phase }
import ./sounds

pub type Order = pause | restart | mute

const pausing = Command { id: Order.pause, label: "Pause", keys: "p" }
const restarting = Command { id: Order.restart, label: "Start the road again", keys: "r" }
const muting = Command { id: Order.mute, label: "Turn the sound off or on", keys: "m" }

pub fn available_in(phase: Phase) -> List<Command<Order>> {
  match phase {
    :choosing => []
    :riding | :paused => [pausing, restarting, muting]
    :at_market => [restarting]
  }
}

fn order_for(event: KeyEvent, phase: Phase) -> Order? {
  if event.repeat { return none }

  // A move goes by a key's place and a command by its letter, so on some keyboards a key is both.
  if phase == :riding and move_for_key(event.code) is not none { return none }

  // Each command is a single key, so the listener has nothing to remember.
  var listener = shortcuts.Listener()
  listener.press(event, available_in(phase))
}

pub fn hear(event: KeyEvent) {
  order = order_for(event, game.phase) else return
  match order {
    :pause => if game.phase == :paused { game.resume() } else { game.pause() }
    :restart => game.set_off(game.ride.road)
    :mute => sounds.toggle()
  }
}
