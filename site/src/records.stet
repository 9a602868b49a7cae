// The browser remembers the best results on each road, and the order book.
import storage
import ./rules/best { Best }
import ./rules/book { Book }
import ./rules/market { Delivery, Rosette }
import ./rules/orders { Order }
import ./rules/road { Country }

live saved_road_bests = storage.slot("bests", Map<Text, Best>())

pub live rosettes_won = Rosette.all.filter(rosette => {
  @saved_road_bests.value.any((_, best) => best.rosettes.has(rosette))
})

pub fn best_on(country: Country) -> Best? { @saved_road_bests.value.get(country.name) }

pub fn enter_on_road(country: Country, delivery: Delivery) {
  @saved_road_bests.change(bests => bests.get_or_insert(country.name, Best {}).add(delivery))
}

live saved_book = storage.slot("book", Book())
pub live book = @saved_book.value

pub fn enter_order(order: Order, delivery: Delivery) {
  @saved_book.change(newest => newest.enter(order, delivery))
}
