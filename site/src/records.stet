// The browser remembers the best results on each road.
import storage
import ./rules/best { Best }
import ./rules/market { Delivery, Rosette }
import ./rules/road { Road }

live saved = storage.slot("bests", Map<Text, Best>())

pub live rosettes_won =
  Rosette.all.filter(rosette => { @saved.value.any((_, best) => best.rosettes.has(rosette)) })

pub fn best_on(road: Road) -> Best? { @saved.value.get(road.name) }

pub fn enter(road: Road, delivery: Delivery) {
  @saved.change(bests => bests.get_or_insert(road.name, Best {}).add(delivery))
}
