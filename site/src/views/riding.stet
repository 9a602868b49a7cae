// What lies over the scene during a ride.
import icons { Icon }
import ../art/camera { past_rider }
import ../art/route
import ../game
import ../rules/market { delivery_of }
import ../sounds
import ./canvas { Canvas }
import ./coach { Coach }
import ./gauges { Gauges }
import ./layout { layout_of_window }
import ./pads { Pads }
import ./second_try { SecondTry }
import ./tap_button { TapButton }
import ./terms { Terms }

pub view Riding() {
  var layout = layout_of_window()
  live past = past_rider(@layout.is_upright)

  task follow_window {
    loop {
      await Window.wait_for(["resize"])
      @layout = layout_of_window()
    }
  }

  <div
    class="riding {@layout.grid.name} try-{@layout.second_try.name}"
    class.compact={@layout.grid != :roomy}
    class.sideways={not @layout.is_upright}
    class.bare-try={@layout.has_bare_second_try}
    class.tools-below-coach={@layout.has_tools_below_coach}
    class.tall-gauges={@layout.has_tall_gauges}
    class.small-print-on-map={@layout.has_small_print_on_map}
    style.--past-rider="calc({@past.of_width}vw + {@past.of_height}dvh)"
  >
    // The camera keeps the rider in this part of the screen.
    <div class="clearing"></div>
    <Gauges/>
    if game.order is some(order) {
      <p class="panel note ride-terms"><b>"{order.day.customer}: "</b><Terms order={order}/></p>
    }
    <Coach/>
    <SecondTry/>
    <div class="tools">
      <SoundButton/>
      <TapButton class="icon" aria-label="Pause" on.press={game.pause()}>
        <Icon name={icons.pause}/>
      </TapButton>
    </div>
    <Progress/>
    <Pads/>
  </div>
}

view SoundButton() {
  <TapButton
    class="icon"
    aria-label={if sounds.is_muted { "Turn the sound on" } else { "Turn the sound off" }}
    on.press={sounds.toggle()}
  >
    <Icon name={if sounds.is_muted { icons.volume_x } else { icons.volume_2 }}/>
  </TapButton>
}

view Progress() {
  live seconds_early = delivery_of(game.ride).seconds_early(game.bell)

  <div class="panel progress">
    <p>
      <span class="meters"><b>"{game.ride.meters_to_go()} m"</b>" to market"</span>
      <span role="timer" class.late={@seconds_early <= 10}>
        if @seconds_early > 0 {
          "Bell in " <b>"{@seconds_early} s"</b>
        } else {
          "The bell has rung"
        }
      </span>
    </p>
    <Canvas
      class="route"
      aria-label="A map of the road ahead"
      on.paint={route.draw_progress(value.pen, game.ride)}
    />
  </div>
}
