// Keeps the rest of a double click from the page, if it began on something that lay over the page.
// Stet drops the second click itself, but not its press, and that's enough to move a slider.
import browser

// A click on any of these can take it away, and leave the pointer over whatever was behind it.
const overlays = "dialog, [role=menu], [role=listbox], .inspector"

// The browser doesn't count touches, so one that's this near the last is taken for its repeat.
const repeat_ms = 500.0
const repeat_pixels = 40.0

data Tap { time: F64, x: F64, y: F64 }

// The overlay that the last press was on, if any. A tap ends in a press too.
var pressed_overlay: Element? = none
var last_tap: Tap? = none

// Call this from an `on.mount`, and it lasts as long as that element.
pub fn guard_double_clicks() {
  document.on_mousedown(
    event => if event.detail > 1 and has_left_overlay(event) {
      drop(event)
    } else {
      @pressed_overlay = event.target_element?.closest(overlays)
    },
    capture: true,
  )
  document.on_click(
    event => if event.detail > 1 and has_left_overlay(event) { drop(event) },
    capture: true,
  )
  document.on_touchstart(event => screen_touch(event), capture: true, passive: false)
}

fn screen_touch(event: TouchEvent) {
  touch = event.changed_touches.first() else return
  tap = Tap { time: event.time_stamp, x: touch.client_x, y: touch.client_y }
  if @last_tap is some(last) and tap.repeats(last) and has_left_overlay(event) { drop(event) }
  @last_tap = tap
}

fn Tap.repeats(self, last: Tap) -> Bool {
  @time - last.time < repeat_ms and (@x - last.x).hypot(@y - last.y) < repeat_pixels
}

fn has_left_overlay(event: Event) -> Bool {
  @pressed_overlay is some(overlay) and not overlay.contains(event.target_element)
}

fn drop(event: Event) {
  event.prevent_default()
  event.stop_propagation()
}
