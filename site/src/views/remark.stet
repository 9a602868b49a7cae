// The customer's remark, which takes the focus as she arrives, and so decides where the stall is
// scrolled to. A button won't do for that, since the player is probably still holding Space.
import browser

pub view Remark(words: Str) {
  <h1 tabindex="-1" autofocus on.mount={await scroll_as_on_arrival(element)}>"“{words}”"</h1>
}

// A new width puts the remark somewhere else. A change of height alone may only be a phone's bars
// sliding away as the player scrolls.
fn scroll_as_on_arrival(remark: HTMLElement) {
  var width = document.body.client_width
  loop {
    await Window.wait_for(["resize"])
    if document.body.client_width == width { continue }
    width = document.body.client_width
    window.scroll_to(0, 0)
    remark.blur()
    remark.focus()
  }
}
