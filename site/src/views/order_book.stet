// The order book, with a page for each week.
import icons { Icon }
import widgets/tabs
import ../art/route
import ../game
import ../records
import ../rules/book { stamps_to_open_week }
import ../rules/market { pounds, tip_per_second }
import ../rules/orders { Day, Order, Week, weeks }
import ./canvas { Canvas }
import ./full_book { FullBook }
import ./legend { SurfaceLegend }
import ./terms { Terms }

pub view OrderBook() {
  <section class="panel book">
    <header>
      <h1 tabindex="-1" autofocus>"The order book"</h1>
      <button on.click={game.go_back_to_dairy()}>"Choose a road"</button>
    </header>
    <FullBook/>
    <tabs.Tabs
      id="weeks"
      aria-label="Weeks"
      items={weeks}
      selected={game.week}
      on.select={game.open_book(value)}
    >
      view label(week) {
        "Week {week}"
        if not records.book.is_open(week) {
          <Icon name={icons.lock}/>
          <span class="sr-only">"(closed)"</span>
        }
      }
    </tabs.Tabs>
    <tabs.Panel id="weeks">
      if records.book.is_open(game.week) {
        <OpenWeek week={game.week}/>
      } else {
        <ClosedWeek week={game.week}/>
      }
    </tabs.Panel>
  </section>
}

view OpenWeek(week: Week) {
  <div class="week">
    <p class="summary">
      <span>"{records.book.stamps_in(week)} of {Day.all.size} stamps"</span>
      <b class="takings">"Takings {pounds(records.book.takings_in(week))}"</b>
    </p>
    <ul class="orders">
      for day in Day.all { <OrderCard order={Order { week, day }}/> }
    </ul>
    <p class="small-print">
      "Meet all three terms to earn the price, and {tip_per_second}p for each second before the bell."
    </p>
    <SurfaceLegend/>
  </div>
}

view ClosedWeek(week: Week) {
  <p class="closed">
    "Fill {stamps_to_open_week} different orders of week {week - 1} to open week {week}. "
    "You have filled {records.book.stamps_in(week - 1)}."
  </p>
}

view OrderCard(order: Order) {
  day = order.day
  road = order.road()

  <li class="order-card {day.name}" on.pointerenter={game.look_down(road)}>
    <h2>{day.title} " " <i>{day.customer}</i></h2>
    <button
      aria-label="Ride {day.title}’s order"
      aria-describedby="terms-{day.name} road-{day.name} pay-{day.name}"
      on.focus={game.look_down(road)}
      on.click={game.take_order(order)}
    >
      "Ride"
    </button>
    <p class="terms" id="terms-{day.name}"><Terms order={order}/></p>
    <p class="pay" id="pay-{day.name}">
      "Pays {pounds(day.price)}"
      if records.book.is_stamped(order) {
        " "
        <span class="stamp">"Filled"</span>
        " "
        <b class="best">"Best {pounds(records.book.best_pay(order))}"</b>
      }
    </p>
    <p class="road" id="road-{day.name}">"{day.country.title}, {road.length().to_fixed(0)} m"</p>
    <Canvas
      class="map"
      aria-label={route.describe_map(road)}
      on.paint={route.draw_map(value.pen, road)}
    />
  </li>
}
