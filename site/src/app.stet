// Butter by Bicycle: ride a jar of cream to market over the roughest road you dare.
import ./art/scene
import ./controls
import ./game
import ./views/canvas { Canvas }
import ./views/choosing { Choosing }
import ./views/market_day { MarketDay }
import ./views/riding { Riding }

view Page() {
  <main class="light" on.keydown={press_key(event)} on.keyup={controls.release(event.code)}>
    <Canvas
      class="scene"
      aria-label="A rider on {game.ride.road.title}, with a jar behind her and eggs in front"
      on.paint={scene.draw(value.pen, game.ride, game.shouts, value.seconds)}
    />
    match game.phase {
      :choosing => <Choosing/>
      :riding => <Riding/>
      :at_market => <MarketDay/>
    }
  </main>
}

fn press_key(event: KeyEvent) {
  if event.ctrl or event.meta or event.alt { return }
  move = controls.move_for_key(event.code) else return

  // A key that's still held when the ride ends mustn't scroll the results away.
  if game.phase == :riding or controls.is_held(move) { event.prevent_default() }
  if game.phase == :riding { controls.press(event.code, move) }
}
