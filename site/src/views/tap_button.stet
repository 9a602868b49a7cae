// A button that takes a tap whatever the other fingers are doing.
//
// A browser makes no click of a tap if another finger was down during any of it, and sends no
// pointer events once another finger has scrolled. So this follows the touches themselves.
import browser

// A finger that strays more than this many pixels from the button presses nothing.
const leeway = 16.0

// A touch that begins while `takes_touch` is false presses nothing, however late it's lifted.
pub view TapButton(takes_touch: Bool = true, on.press, children: view(), ...button) {
  // Each finger that began on the button and hasn't left it, with where the button was then.
  var fingers = Map<Int, DOMRect>()

  fn land(element: HTMLButtonElement, event: TouchEvent) {
    if not takes_touch { return }
    for touch in event.changed_touches {
      if touch.target == element {
        @fingers[touch.identifier] = element.get_bounding_client_rect()
      }
    }
  }

  fn slide(event: TouchEvent) {
    for touch in event.changed_touches {
      box = @fingers.get(touch.identifier) else continue
      if not is_near(touch, box) { _ = @fingers.swap_remove(touch.identifier) }
    }
  }

  fn lift(event: TouchEvent) {
    // The click that follows a tap would go to whatever has taken the button's place.
    if event.cancelable { event.prevent_default() }
    for touch in event.changed_touches {
      box = @fingers.swap_remove(touch.identifier) else continue
      if is_near(touch, box) { on.press() }
    }
  }

  fn listen(element: HTMLButtonElement) {
    element.on_touchstart(event => land(element, event), passive: true)
    element.on_touchmove(event => slide(event), passive: true)
    element.on_touchend(event => lift(event))
    element.on_touchcancel(_ => @fingers.clear())
  }

  // A finger's click gets here only if its touch began elsewhere. A pointer is canceled when it
  // starts to scroll the page.
  <button
    on.mount={listen(element)}
    on.click={if not is_from_finger(event) { on.press() }}
    on.pointercancel={@fingers.clear()}
    ...
  >
    children()
  </button>
}

// A screen reader's click has no count, even on a touch screen.
fn is_from_finger(click: PointerEvent) -> Bool { click.touch and click.click_count > 0 }

fn is_near(touch: Touch, box: DOMRect) -> Bool {
  box.left - leeway <= touch.client_x <= box.right + leeway
    and box.top - leeway <= touch.client_y <= box.bottom + leeway
}
