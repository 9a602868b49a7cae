// The controls on the screen. A finger can hold them, and they light up to teach the keys.
import icons { Icon }
import ../controls { Move }

pub view Pads() {
  <div class="cross">
    <Pad move={:lean_back}><Icon name={icons.arrow_left}/>"Lean back"</Pad>
    <Pad move={:steer_up}><Icon name={icons.arrow_up}/>"Steer"</Pad>
    <Pad move={:steer_down}><Icon name={icons.arrow_down}/>"Steer"</Pad>
    <Pad move={:lean_forward}><Icon name={icons.arrow_right}/>"Lean forward"</Pad>
  </div>
  <Pad move={:pedal} aria-describedby="pedal-key">
    <strong>"Pedal"</strong>
    <span class="keys-only" id="pedal-key">"hold Space"</span>
  </Pad>
}

view Pad(move: Move, children: view(), ...button) {
  // The empty handler makes the pad follow a pointer that slides off it, until that's lifted.
  <button
    class="plain pad {move.name}"
    class.held={controls.is_held(move)}
    aria-label={move.label}
    tabindex="-1"
    on.pointerdown={if event.button == 0 { controls.press(:pointer(event.id), move) }}
    on.pointermove={}
    on.pointerup={controls.release(:pointer(event.id))}
    on.pointercancel={controls.release(:pointer(event.id))}
    on.contextmenu.prevent={}
    ...
  >
    children()
  </button>
}
