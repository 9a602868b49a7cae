// A button that leaves a ride for the screen where it was chosen.
import ../game

pub view WayBack() {
  if game.order is some(order) {
    <button on.click={game.open_book(order.week)}>"Back to the book"</button>
  } else {
    <button on.click={game.go_back_to_dairy()}>"Choose a road"</button>
  }
}
