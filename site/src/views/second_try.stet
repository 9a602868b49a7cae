// The button for a second try, while one is on offer.
import icons { Icon }
import widgets/shortcuts
import ../game

pub view SecondTry() {
  // A browser makes no click of a tap if another finger was down during any of it. Hearing a tap
  // twice does no harm, since there's only one second try.
  if game.outing.offer() is not none {
    <button
      class="primary second-try"
      aria-keyshortcuts="B"
      on.click={game.take_second_try()}
      on.pointerup={if event.touch { game.take_second_try() }}
    >
      <Icon name={icons.undo_2}/>
      "Second try"
      <span class="keys-only" aria-hidden="true"><shortcuts.KeyCaps keys="b"/></span>
    </button>
  }
}
