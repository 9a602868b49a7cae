// The stall at the end of a ride. An ordinary ride and an order each put their results in its
// frame.
import ../art/stall
import ../game
import ../rules/market { delivery_of }
import ./canvas { Canvas }
import ./full_book { FullBook }
import ./order_results { OrderResults, customers_remark }
import ./ordinary_results { OrdinaryResults, remark_on }
import ./remark { Remark }
import ./ride_trace { RideTrace }
import ./stall_buttons { StallButtons }

pub view MarketDay() {
  live delivery = delivery_of(game.ride)

  if game.order is some(order) {
    <Stall
      remark={customers_remark(order, @delivery)}
      may_celebrate={order.is_filled_by(@delivery)}
    >
      <OrderResults order={order} delivery={@delivery}/>
    </Stall>
  } else {
    <Stall remark={remark_on(@delivery)} may_celebrate={false}>
      <OrdinaryResults delivery={@delivery}/>
    </Stall>
  }
}

view Stall(remark: Str, may_celebrate: Bool, children: view()) {
  <article class="panel market">
    if may_celebrate { <FullBook/> }
    <Canvas
      class="stall"
      aria-label="The stall, with the delivery on its counter"
      on.paint={stall.draw(value.pen, game.ride, game.order, value.seconds)}
    />
    <section class="results">
      <Remark words={remark}/>
      children()
      <StallButtons/>
    </section>
    <RideTrace/>
  </article>
}
