// The first screen, which tells the story and offers the roads.
import icons { Icon }
import ../art/route
import ../art/stall { rosette_color }
import ../game
import ../records
import ../rules/best { Best }
import ../rules/market { bell_seconds, pounds }
import ../rules/road { Country, Road }
import ./canvas { Canvas }
import ./legend { RosetteLegend, SurfaceLegend }

pub view Choosing() {
  <section class="panel choosing">
    <h1>"Butter " <i>"by"</i> " Bicycle"</h1>
    <p class="story">"The customer ordered butter. You have a jar of cream."</p>
    <p>
      "Steer for the bumps to churn it, and reach the market in under {bell_seconds} seconds. "
      "There are also eggs in the front basket."
    </p>
    <h2>"How rough a road do you dare?"</h2>
    for country in Country.all { <RoadChoice road={Road(country)}/> }
    <SurfaceLegend/>
    if not records.rosettes_won.is_empty() { <RosetteLegend rosettes={records.rosettes_won}/> }
    <button class="primary to-book" on.click={game.open_book(records.book.latest_open_week())}>
      <Icon name={icons.book_open}/>
      "Open the order book"
    </button>
  </section>
}

view RoadChoice(road: Road) {
  <button
    class="plain road"
    aria-label="Ride {road.country.title}"
    aria-describedby="about-{road.country.name}"
    on.pointerenter={game.look_down(road)}
    on.focus={game.look_down(road)}
    on.click={game.set_off(road)}
  >
    <strong>{road.country.title}</strong>
    if records.best_on(road.country) is some(best) {
      <span class="best">
        for index, rosette in best.rosettes key index {
          <span title={rosette.label} style.color={rosette_color(rosette)}>
            <Icon name={icons.award}/>
          </span>
        }
        "Best {pounds(best.pence)}"
      </span>
    }
    <span class="advice">{advice_on(road)}</span>
    <span class="sr-only" id="about-{road.country.name}">
      {describe(road, records.best_on(road.country))}
    </span>
    <Canvas
      class="map"
      aria-label="A map of {road.country.title}"
      on.paint={route.draw_map(value.pen, road)}
    />
  </button>
}

fn advice_on(road: Road) -> Text { "{road.country.advice} · {road.length().to_fixed(0)} m" }

// The button's label hides what's in it from a screen reader, so this says it all again.
fn describe(road: Road, record: Best?) -> Text {
  var description = "{advice_on(road)}."
  best = record else return description
  description.add(" Best {pounds(best.pence)}.")
  names = best.rosettes.map(rosette => rosette.label).join(", ")
  if not names.is_empty() { description.add(" Rosettes: {names}.") }
  description
}
