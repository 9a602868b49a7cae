// The trace below the stall, with its story in words.
import ../art/trace_chart { chart_height, slosh_color }
import ../game
import ../rules/cream { Stage }
import ../rules/trace { Trace }
import ./canvas { Canvas }
import ./legend { Key, Legend, SurfaceLegend }

pub view RideTrace() {
  <figure>
    <Canvas
      class="trace"
      aria-label="A trace of the ride"
      style.height="{chart_height}px"
      on.paint={trace_chart.draw(value.pen, game.ride.trace)}
    />
    <figcaption>
      <Legend>
        for stage in Stage.all {
          meter = game.ride.trace.meter_reaching(stage) else continue
          <Key color={slosh_color(stage)}>"{stage.label} from {meter} m"</Key>
        }
      </Legend>
      <SurfaceLegend/>
      <p class="breaks">{describe_breaks(game.ride.trace)}</p>
    </figcaption>
  </figure>
}

fn describe_breaks(trace: Trace) -> Text {
  meters = trace.meters_of_breaks().map(meter => "{meter}")
  last = meters.last() else return "No jolt passed the limit."
  if meters.size == 1 { return "An egg broke at {last} m." }
  "Eggs broke at {meters[..meters.size - 1].join(", ")} and {last} m."
}
