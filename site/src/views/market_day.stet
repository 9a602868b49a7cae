// The results of a ride: the stall, and the customer's receipt.
import browser
import icons { Icon }
import ../art/stall
import ../game
import ../records
import ../rules/market { Delivery, Rosette, delivery_of, pounds }
import ./canvas { Canvas }
import ./full_book { FullBook }
import ./order_results { OrderResults, customers_remark }
import ./ride_trace { RideTrace }
import ./tap_button { TapButton }
import ./way_back { WayBack }

pub view MarketDay() {
  live delivery = delivery_of(game.ride)
  live remark: Text = if game.order is some(order) {
    customers_remark(order, @delivery)
  } else {
    remark_on(@delivery)
  }

  // The buttons appear where the pads were, so the first touches are probably meant for those.
  var takes_touch = false
  task let_thumbs_stop {
    await sleep(1s)
    @takes_touch = true
  }

  <article class="panel market">
    if game.order is some(order) and order.is_filled_by(@delivery) { <FullBook/> }
    <Canvas
      class="stall"
      aria-label="The stall, with the delivery on its counter"
      on.paint={stall.draw(value.pen, game.ride, game.order, value.seconds)}
    />
    <section class="results">
      // The focus doesn't go to a button, since the player is probably still holding Space.
      <h1 tabindex="-1" autofocus on.mount={await scroll_as_on_arrival(element)}>"“{@remark}”"</h1>
      if game.order is some(order) {
        <p class="journey">
          "{order.day.customer}, {order.day.title} of week {order.week} · {order.day.country.title}"
        </p>
        <OrderResults order={order} delivery={@delivery}/>
      } else {
        <OrdinaryResults delivery={@delivery}/>
      }
      <footer>
        <TapButton class="primary" takes_touch={@takes_touch} on.press={game.start_again()}>
          "Ride again"
        </TapButton>
        <WayBack takes_touch={@takes_touch}/>
      </footer>
    </section>
    <RideTrace/>
  </article>
}

// The focus scrolls to the remark as she arrives, and a new width puts that somewhere else. A
// change of height alone may only be a phone's bars sliding away as the player scrolls.
fn scroll_as_on_arrival(remark: HTMLElement) {
  var width = document.body.client_width
  loop {
    await Window.wait_for(["resize"])
    if document.body.client_width == width { continue }
    width = document.body.client_width
    window.scroll_to(0, 0)
    remark.blur()
    remark.focus()
  }
}

view OrdinaryResults(delivery: Delivery) {
  <p class="journey">"{game.ride.road.country.title} in {delivery.seconds} seconds"</p>
  <Receipt delivery={delivery}/>
  if records.best_on(game.ride.road.country) is some(best) {
    <p class="record">
      if best.pence > delivery.total_pence() {
        "Your best on this road is {pounds(best.pence)}."
      } else {
        "That’s your best on this road."
      }
    </p>
  }
  <Rosettes delivery={delivery}/>
}

fn remark_on(delivery: Delivery) -> Text {
  match delivery.stage {
    :runny => "I ordered butter. Did you carry it on a cushion?"
    :thick => "Lovely cream. Now, where is my butter?"
    :whipped => "A few more bumps, and that would have been butter."
    :butter if delivery.eggs == 0 => "Butter, and an omelette that I didn’t order."
    :butter if not delivery.wins(:eggs) => "Fine butter! A pity about the eggs."
    :butter if not delivery.wins(:butter) => "Real butter! Is there any more of it?"
    :butter if not delivery.wins(:bell) => "Perfect, though my toast has gone cold."
    :butter => "The best butter that ever came by bicycle!"
  }
}

view Receipt(delivery: Delivery) {
  <dl class="receipt">
    <dt>
      if delivery.stage == :butter {
        "Butter, {delivery.grams} g at {market.pence_per_gram}p"
      } else {
        {delivery.stage.label}
      }
    </dt>
    <dd>{pounds(delivery.jar_pence())}</dd>
    <dt>"{delivery.eggs.with_noun("egg")} at {market.pence_per_egg}p"</dt>
    <dd>{pounds(delivery.egg_pence())}</dd>
    <dt>
      if delivery.stage != :butter {
        "No tip without butter"
      } else if delivery.seconds_to_spare() == 0 {
        "No tip after the bell"
      } else {
        "Tip, {delivery.seconds_to_spare()} s early at {market.tip_per_second}p"
      }
    </dt>
    <dd>{pounds(delivery.tip_pence())}</dd>
    <dt class="total">"Total"</dt>
    <dd class="total">{pounds(delivery.total_pence())}</dd>
  </dl>
}

view Rosettes(delivery: Delivery) {
  <ul class="rosettes">
    for rosette in Rosette.all {
      if delivery.wins(rosette) {
        <li class="won">
          <span style.color={stall.rosette_color(rosette)}><Icon name={icons.award}/></span>
          {rosette.label}
        </li>
      } else {
        <li>
          <span><Icon name={icons.x}/></span>
          <span class="sr-only">"Missed: "</span>
          <s>{rosette.label}</s>
        </li>
      }
    }
  </ul>
}
