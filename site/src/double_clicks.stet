// Keeps the second half of a double click from doing what the analyst didn't mean.
//
// Stet drops a second click if the first has put another control under the pointer, and promises
// that for half a second. Three guards cover what that leaves:
//
// - `guard_overlays` is for a first click that closes something which lay over the page.
// - `is_repeat` is for a button that stays, and then does something else, as "Rule out" turns into
//   "Allow". Stet counts every click on one control.
// - The tour's button stays too, and moves on to the next step. It needs no guard from here, since
//   it takes no clicks during the pause in `perform`, in views/tour.stet.
import browser

// A click on any of these can take it away, and leave the pointer over whatever was behind it.
const overlays = "dialog, [role=menu], [role=listbox], .inspector"

// The browser doesn't count touches, so one that's this near the last is taken for its repeat.
const repeat_ms = 500.0
const repeat_pixels = 40.0

data Tap { time: F64, x: F64, y: F64 }

// The overlay that the last press was on, if any. A tap ends in a press too.
var pressed_overlay: Element? = none
var last_tap: Tap? = none

// Keeps the rest of a double click or tap from the page, if it began on an overlay. Call this from
// an `on.mount`, and it lasts as long as that element.
pub fn guard_overlays() {
  // Stet doesn't drop the second press, which is enough to move a slider.
  document.on_mousedown(
    event => if event.detail > 1 and has_left_overlay(event) {
      drop(event)
    } else {
      @pressed_overlay = event.target_element?.closest(overlays)
    },
    capture: true,
  )

  // Dropping a press doesn't drop its click. Stet drops most of those, but not all: one on a select
  // gets through. This goes by the browser's count of clicks, however slow they are.
  document.on_click(
    event => if event.detail > 1 and has_left_overlay(event) { drop(event) },
    capture: true,
  )

  // A finger moves a slider as soon as it touches, before there's any press.
  document.on_touchstart(event => screen_touch(event), capture: true, passive: false)
}

fn screen_touch(event: TouchEvent) {
  touch = event.changed_touches.first() else return
  tap = Tap { time: event.time_stamp, x: touch.client_x, y: touch.client_y }
  if @last_tap is some(last) and tap.repeats(last) and has_left_overlay(event) { drop(event) }
  @last_tap = tap
}

fn Tap.repeats(self, last: Tap) -> Bool {
  @time - last.time < repeat_ms and (@x - last.x).hypot(@y - last.y) < repeat_pixels
}

fn has_left_overlay(event: Event) -> Bool {
  @pressed_overlay is some(overlay) and not overlay.contains(event.target_element)
}

fn drop(event: Event) {
  event.prevent_default()
  event.stop_propagation()
}

// Whether this is the second click of a double click, or a later one. It's for a decision's button,
// where the second would undo the first, or take back the decision that has moved into its place.
pub fn is_repeat(click: PointerEvent) -> Bool { click.click_count > 1 }
