// The browser remembers the best results on each road.
import storage
import ./rules/best { Best }
import ./rules/market { Delivery, Rosette }
import ./rules/road { Country }

live saved = storage.slot("bests", Map<Text, Best>())

pub live rosettes_won =
  Rosette.all.filter(rosette => { @saved.value.any((_, best) => best.rosettes.has(rosette)) })

pub fn best_on(country: Country) -> Best? { @saved.value.get(country.name) }

pub fn enter(country: Country, delivery: Delivery) {
  @saved.change(bests => bests.get_or_insert(country.name, Best {}).add(delivery))
}
