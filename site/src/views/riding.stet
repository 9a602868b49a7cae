// What lies over the scene during a ride.
import icons { Icon }
import ../art/route
import ../game
import ../rules/market { bell_seconds }
import ../sounds
import ./canvas { Canvas }
import ./coach { Coach }
import ./gauges { Gauges }
import ./pads { Pads }

pub view Riding() {
  <div class="riding">
    <Gauges/>
    <Coach/>
    <div class="tools">
      <SoundButton/>
      <button class="icon" aria-label="Pause" on.click={game.pause()}>
        <Icon name={icons.pause}/>
      </button>
    </div>
    <Progress/>
    <Pads/>
  </div>
}

view SoundButton() {
  <button
    class="icon"
    aria-label={if sounds.is_muted { "Turn the sound on" } else { "Turn the sound off" }}
    on.click={sounds.toggle()}
  >
    <Icon name={if sounds.is_muted { icons.volume_x } else { icons.volume_2 }}/>
  </button>
}

view Progress() {
  live to_spare = bell_seconds - game.ride.seconds()

  <div class="panel progress">
    <p>
      <span class="meters"><b>"{game.ride.meters_to_go()} m"</b>" to market"</span>
      <span role="timer" class.late={@to_spare <= 10}>
        if @to_spare > 0 { "Bell in " <b>"{@to_spare} s"</b> } else { "The bell has rung" }
      </span>
    </p>
    <Canvas
      class="route"
      aria-label="A map of the road ahead"
      on.paint={route.draw_progress(value.pen, game.ride)}
    />
  </div>
}
