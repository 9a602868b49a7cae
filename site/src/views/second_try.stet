// The button for a second try while one is on offer, and then a notice that she has been taken
// back.
import icons { Icon }
import widgets/shortcuts
import ../game
import ../rules/ticks { ticks_per_second }
import ./tap_button { TapButton }

const ticks_of_notice = ticks_per_second * 3 / 2

pub view SecondTry() {
  if game.outing.offer() is not none {
    <TapButton class="primary second-try" aria-keyshortcuts="B" on.press={game.take_second_try()}>
      <Icon name={icons.undo_2}/>
      "Second try"
      <span class="keys-only" aria-hidden="true"><shortcuts.KeyCaps keys="b"/></span>
    </TapButton>
  }
  if game.outing.taken_at is some(then) and game.ride.ticks - then < ticks_of_notice {
    <p class="second-try" role="alert"><Icon name={icons.rewind}/>"Taken back!"</p>
  }
}
