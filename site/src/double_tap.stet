// Keeps the second half of a double tap or click from what was under a dialog that the first half
// closed. Stet does that for a button, but not for a slider or a canvas.
import browser

const longest_pause = 500ms

// What's under a dialog is shielded after every click in it, which matters only if it has closed.
// The page is layer 0, and each open dialog is one above the last.
var clicked_layer = 0

pub fn watch_clicks() { window.on_click(event => notice(event), capture: true) }

fn notice(event: browser.PointerEvent) {
  // A key that presses a button makes a click too, but with a count of 0.
  if event.detail == 0 or event.target?.as<Element>()?.matches(".shield") == true { return }
  shield_below(document.query_selector_all("dialog:modal").size)
}

action shield_below(layer: Int) {
  restart if running

  @clicked_layer = layer
  await sleep(longest_pause)
  @clicked_layer = 0
}

// A press on it doesn't move the focus, and a touch makes no click even if it outlasts the shield.
pub view Shield(layer: Int) {
  if layer < @clicked_layer {
    <div class="shield" on.mousedown.prevent={} on.touchstart.prevent={}></div>
  }
}
