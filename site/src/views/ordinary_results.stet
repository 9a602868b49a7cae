// What the customer makes of an ordinary ride's delivery, and its receipt and rosettes.
import icons { Icon }
import ../art/stall { rosette_color }
import ../game
import ../records
import ../rules/market { Delivery, Rosette, pounds }

pub view OrdinaryResults(delivery: Delivery) {
  <p class="journey">"{game.ride.road.country.title} in {delivery.seconds} seconds"</p>
  <Receipt delivery={delivery}/>
  if records.best_on(game.ride.road.country) is some(best) {
    <p class="record">
      if best.pence > delivery.total_pence() {
        "Your best on this road is {pounds(best.pence)}."
      } else {
        "That’s your best on this road."
      }
    </p>
  }
  <Rosettes delivery={delivery}/>
}

pub fn remark_on(delivery: Delivery) -> Text {
  match delivery.stage {
    :runny => "I ordered butter. Did you carry it on a cushion?"
    :thick => "Lovely cream. Now, where is my butter?"
    :whipped => "A few more bumps, and that would have been butter."
    :butter if delivery.eggs == 0 => "Butter, and an omelette that I didn’t order."
    :butter if not delivery.wins(:eggs) => "Fine butter! A pity about the eggs."
    :butter if not delivery.wins(:butter) => "Real butter! Is there any more of it?"
    :butter if not delivery.wins(:bell) => "Perfect, though my toast has gone cold."
    :butter => "The best butter that ever came by bicycle!"
  }
}

view Receipt(delivery: Delivery) {
  seconds_early = delivery.seconds_early(market.bell_seconds)

  <dl class="receipt">
    <dt>
      if delivery.stage == :butter {
        "Butter, {delivery.grams} g at {market.pence_per_gram}p"
      } else {
        {delivery.stage.label}
      }
    </dt>
    <dd>{pounds(delivery.jar_pence())}</dd>
    <dt>"{delivery.eggs.with_noun("egg")} at {market.pence_per_egg}p"</dt>
    <dd>{pounds(delivery.egg_pence())}</dd>
    <dt>
      if delivery.stage != :butter {
        "No tip without butter"
      } else if seconds_early == 0 {
        "No tip after the bell"
      } else {
        "Tip, {seconds_early} s early at {market.tip_per_second}p"
      }
    </dt>
    <dd>{pounds(delivery.tip_pence())}</dd>
    <dt class="total">"Total"</dt>
    <dd class="total">{pounds(delivery.total_pence())}</dd>
  </dl>
}

view Rosettes(delivery: Delivery) {
  <ul class="rosettes">
    for rosette in Rosette.all {
      if delivery.wins(rosette) {
        <li class="won">
          <span style.color={rosette_color(rosette)}><Icon name={icons.award}/></span>
          {rosette.label}
        </li>
      } else {
        <li>
          <span><Icon name={icons.x}/></span>
          <span class="sr-only">"Missed: "</span>
          <s>{rosette.label}</s>
        </li>
      }
    }
  </ul>
}
