// Butter by Bicycle: ride a jar of cream to market over the roughest road you dare.
import ./art/scene
import ./rules/ride { Ride }
import ./views/canvas { Canvas }

view Page() {
  <main class="light">
    <Canvas
      class="scene"
      aria-label="The road to market"
      on.paint={scene.draw(value.pen, Ride(:lane), value.seconds)}
    />
  </main>
}
