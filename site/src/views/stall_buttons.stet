// The two ways to leave the stall.
import ../game
import ./tap_button { TapButton }
import ./way_back { WayBack }

pub view StallButtons() {
  // The buttons appear where the pads were, so the first touches are probably meant for those.
  var takes_touch = false
  task let_thumbs_stop {
    await sleep(1s)
    @takes_touch = true
  }

  <footer>
    <TapButton class="primary" takes_touch={@takes_touch} on.press={game.start_again()}>
      "Ride again"
    </TapButton>
    <WayBack takes_touch={@takes_touch}/>
  </footer>
}
