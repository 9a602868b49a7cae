// Butter by Bicycle: ride a jar of cream to market over the roughest road you dare.
import page
import ./art/scene
import ./commands
import ./controls
import ./game
import ./speaker { Speaker, WebAudio }
import ./views/canvas { Canvas }
import ./views/choosing { Choosing }
import ./views/market_day { MarketDay }
import ./views/order_book { OrderBook }
import ./views/paused { Paused }
import ./views/riding { Riding }

with Speaker = WebAudio {}

view Page() {
  <main
    class="light"
    class.at-dairy={game.phase == :choosing}
    on.keydown={press_key(event)}
    on.keydown.escape.prevent={if not event.repeat { game.pause() }}
    on.keyup={release_key(event)}
  >
    <Canvas
      class="scene"
      aria-label="A rider on {game.ride.road.country.title}, with a jar behind her and eggs in front"
      on.paint={scene.draw(
        value.pen,
        page.rect(".clearing"),
        game.ride,
        game.order?.day,
        game.marked_track,
        game.shouts,
        value.seconds,
      )}
    />
    match game.phase {
      :choosing => <Choosing/>
      :in_book => <OrderBook/>
      :riding | :paused => <Riding/>
      :at_market => <MarketDay/>
    }
    if game.phase == :paused { <Paused/> }
  </main>
}

fn release_key(event: KeyEvent) {
  // Some browsers click the focused button when Space comes up.
  if game.phase == :riding { event.prevent_default() }
  controls.release(:key(event.code))
}

fn press_key(event: KeyEvent) {
  commands.hear(event)
  if event.ctrl or event.meta or event.alt { return }
  move = controls.move_for_key(event.code) else return

  // A key that's still held when the ride ends mustn't scroll the results away.
  if game.phase == :riding or controls.is_down(:key(event.code)) { event.prevent_default() }

  // A pause forgets the held keys. A repeat then brings back the pedal or a lean, but not a turn.
  if event.repeat and move is :steer_up | :steer_down { return }
  if game.phase == :riding { controls.press(:key(event.code), move) }
}
