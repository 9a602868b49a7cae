// Close-ups of the jar and the basket, each with its gauge.
import ../art/cargo
import ../art/pen { Pen, Placing }
import ../game
import ../rules/cream { Stage, lump_grams, whole_lump_grams }
import ../rules/eggs { Jolt, describe_jolt, jolt_limit }
import ../rules/orders { Wanted, wanted_on }
import ./canvas { Canvas }

// The limit is three fifths of the way along the gauge.
const top_of_gauge = 50

pub view Gauges() {
  <div class="gauges"><JarGauge/><BasketGauge/></div>
}

view JarGauge() {
  live cream = game.ride.jar.cream

  <section class="panel gauge jar" aria-label="The jar">
    <Canvas class="close-up" aria-label="Inside the jar" on.paint={draw_jar(value.pen)}/>
    <h2>{@cream.stage.label}</h2>
    <div class="stages">
      for stage in Stage.all {
        percent = @cream.percent_through(stage)
        <div class="bar" role="progressbar" aria-label={stage.label} aria-valuenow={percent}>
          <div style.width="{percent}%"></div>
          if game.order is some(order) {
            <WantedMark wanted={wanted_on(order.day)} stage={stage}/>
          }
        </div>
      }
    </div>
    <p>
      if @cream.stage == :butter {
        "{@cream.butter_grams()} of {whole_lump_grams} g"
      } else {
        "Stage {Int(@cream.stage) + 1} of {Stage.all.size}"
      }
    </p>
  </section>
}

view WantedMark(wanted: Wanted, stage: Stage) {
  (from, to) = wanted_part(wanted, stage) else return

  <span class="wanted" style.left="{from}%" style.right="{100 - to}%"></span>
}

// The first and last percent of a stage's bar at which the jar holds what's wanted.
fn wanted_part(wanted: Wanted, stage: Stage) -> (Int, Int)? {
  percents = List
    .filled_by(101, percent => percent)
    .filter(percent => wanted.doneness_of(stage, lump_grams(percent)) == :just_right)
  (try percents.first(), try percents.last())
}

view BasketGauge() {
  live needle = game.ride.rig.basket.needle

  <section class="panel gauge basket" class.over={@needle > jolt_limit} aria-label="The basket">
    <Canvas class="close-up" aria-label="Inside the basket" on.paint={draw_basket(value.pen)}/>
    <h2>{game.ride.rig.eggs.whole.with_noun("egg")}</h2>
    <div class="bar">
      <div class="needle" style.width="{percent_along(@needle)}%"></div>
      <span class="limit" style.left="{percent_along(jolt_limit)}%"></span>
    </div>
    <p><span>"Jolt {describe_jolt(@needle)}"</span><b>"Limit {describe_jolt(jolt_limit)}"</b></p>
  </section>
}

fn percent_along(jolt: Jolt) -> Int { min(jolt * 100 / top_of_gauge, 100) }

fn close_up(pen: Pen, base: F64) -> Placing {
  Placing { x: pen.width / 2.0, y: pen.height * base, scale: pen.height / 72.0 }
}

fn draw_jar(pen: Pen) {
  jar = game.ride.jar
  pen.place(close_up(pen, 0.98), () => cargo.draw_jar(pen, jar))
}

fn draw_basket(pen: Pen) {
  whole = game.ride.rig.eggs.whole
  pen.place(close_up(pen, 0.88 - game.ride.rig.basket.height), () => cargo.draw_basket(pen, whole))
}
