// Drops the rest of a double press. A dance redraws and scrolls the page, so the second press could
// land on anything, and has to be caught at the window before any control hears it.
import browser

// A double press takes up to 400 ms, and the rest allows for a slow device.
const repeat_time = 600ms

// How far a finger may stray, in pixels, and still be in the same spot.
const spot_radius = 20.0

type Press = key(Text) | pointer(browser.PointerEvent)

var latest: Press? = none

// This is settled as the pointer goes down, so a repeat is dropped however long it's held.
var is_pointer_repeating = false

// For a moment, the press that's being handled does nothing if it's made again. Any other press
// ends that moment, and works as usual.
pub action ignore_repeats() {
  restart if running

  await sleep(repeat_time)
}

task listen {
  window.on_keydown(event => if note_press(:key(event.key)) { drop(event) }, capture: true)
  window.on_pointerdown(event => @is_pointer_repeating = note_press(:pointer(event)), capture: true)

  // A mousedown would move the focus, or select text.
  window.on_mousedown(drop_if_repeated, capture: true)
  window.on_click(drop_if_repeated, capture: true)
}

// Returns whether the press is a repeat that's to be ignored.
fn note_press(press: Press) -> Bool {
  if ignore_repeats.running and @latest is some(latest) and are_alike(latest, press) { return true }
  ignore_repeats.stop()
  @latest = press
  false
}

fn are_alike(first: Press, second: Press) -> Bool {
  match (first, second) {
    (:key(a), :key(b)) => a == b
    (:pointer(a), :pointer(b)) =>
      (a.client_x - b.client_x).hypot(a.client_y - b.client_y) <= spot_radius
    else => false
  }
}

// A click that comes from a key or a screen reader has a `detail` of 0.
fn drop_if_repeated(event: MouseEvent) {
  if @is_pointer_repeating and event.detail > 0 { drop(event) }
}

fn drop(event: Event) {
  event.prevent_default()
  event.stop_propagation()
}
