// A rest by the road, with a reminder of the controls.
import widgets/dialog
import widgets/shortcuts
import ../commands
import ../game
import ./tap_button { TapButton }
import ./way_back { WayBack }

pub view Paused() {
  <dialog.Dialog aria-label="Paused" on.close={game.resume()} on.keydown={press_key(event)}>
    <h2>"A rest by the road"</h2>
    <ul>
      <li><b>"Pedal"</b>" with Space. Let go to slow down."</li>
      <li><b>"Steer"</b>" between the three tracks with ↑ and ↓."</li>
      <li><b>"Lean back"</b>" with ← to spare the eggs. It’s slow going."</li>
      <li><b>"Lean forward"</b>" with → to sprint. The basket takes every bump."</li>
      <li>
        <b>"Second try"</b>
        " with B or its button, within 3 s of breaking an egg. Once a ride, she goes back to 2 s "
        "before the break, but the clock and the jar don’t."
      </li>
    </ul>
    <div class="keys-only"><shortcuts.Sheet commands={commands.available_in(game.phase)}/></div>
    <footer class="row">
      <WayBack/>
      <TapButton on.press={game.start_again()}>"Start again"</TapButton>
      <TapButton class="primary" autofocus on.press={game.resume()}>"Ride on"</TapButton>
    </footer>
  </dialog.Dialog>
}

fn press_key(event: KeyEvent) {
  // A key that's still held from the ride mustn't press a button, or close the dialog.
  if event.repeat and event.key is " " | "Escape" { event.prevent_default() }
  commands.hear(event)
}
