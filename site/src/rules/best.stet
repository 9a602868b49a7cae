// The best that the player has done on a road.
import json { Json }
import ./market { Delivery, Rosette }

// The rosettes may have been won on different rides.
pub data Best { pence: Size = 0, rosettes: List<Rosette> = [] }
pub Best is Json

pub fn Best.add(edit self, delivery: Delivery) {
  claim @pence == max(old @pence, delivery.total_pence())
  claim every rosette: Rosette {
    @rosettes.has(rosette) == ((old @rosettes).has(rosette) or delivery.wins(rosette))
  }

  @pence = max(@pence, delivery.total_pence())
  @rosettes = Rosette.all.filter(rosette => @rosettes.has(rosette) or delivery.wins(rosette))
}
