// A button that leaves a ride for the screen where it was chosen.
import ../game
import ./tap_button { TapButton }

pub view WayBack(takes_touch: Bool = true) {
  if game.order is some(order) {
    <TapButton takes_touch={takes_touch} on.press={game.open_book(order.week)}>
      "Back to the book"
    </TapButton>
  } else {
    <TapButton takes_touch={takes_touch} on.press={game.go_back_to_dairy()}>
      "Choose a road"
    </TapButton>
  }
}
