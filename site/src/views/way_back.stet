// A button that leaves a ride for the screen where it was chosen.
import ../game
import ./tap_button { TapButton }

pub view WayBack(takes_touch: Bool = true) {
  <TapButton takes_touch={takes_touch} on.press={go_back()}>
    if game.order is none { "Choose a road" } else { "Back to the book" }
  </TapButton>
}

fn go_back() {
  if game.order is some(order) { game.open_book(order.week) } else { game.go_back_to_dairy() }
}
