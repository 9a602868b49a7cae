// The keys that do something once, unlike those that are held to ride.
import widgets/shortcuts { Command }
import ./game
import ./sounds

pub type Order = pause | restart | mute

const pausing = Command { id: Order.pause, label: "Pause", keys: "p" }
const restarting = Command { id: Order.restart, label: "Start the road again", keys: "r" }
const muting = Command { id: Order.mute, label: "Turn the sound off or on", keys: "m" }

pub live available: List<Command<Order>> = match game.phase {
  :choosing => []
  :riding | :paused => [pausing, restarting, muting]
  :at_market => [restarting]
}

var listener = shortcuts.Listener()

pub fn hear(event: KeyEvent) {
  if event.repeat { return }
  order = @listener.press(event, @available) else return
  match order {
    :pause => if game.phase == :paused { game.resume() } else { game.pause() }
    :restart => game.set_off(game.ride.road)
    :mute => sounds.toggle()
  }
}
