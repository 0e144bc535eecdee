// The first half of a double click can close a menu, a dialog or a notice. The second half then
// lands on whatever was beneath, which nobody aimed at. Stet ignores that press if it's on a
// button, and this does if it's on the grid.
import browser
import ./stroke

const popups = "[role=menu], dialog, .toast, .unread, #notices"

// A browser only counts taps once they've painted, so a double tap is known by these limits.
const most_ms_between_taps = 500.0
const most_pixels_between_taps = 24.0

data Tap { x: F64, y: F64, time: F64 }

// This is none if the latest press was a mouse's.
var last_tap: Tap? = none

var began_on_popup = false

// The page's outermost element calls this for every press.
pub fn note_tap(event: PointerEvent) {
  if not (event.touch or event.pen) {
    @last_tap = none
    return
  }

  tap = Tap { x: event.client_x, y: event.client_y, time: event.time_stamp }
  is_repeat = @last_tap is some(last)
    and tap.time - last.time <= most_ms_between_taps
    and (tap.x - last.x).hypot(tap.y - last.y) <= most_pixels_between_taps
  @last_tap = tap
  note_press(browser.event_of(event.handle)?.target_element, is_repeat)
}

// A press on the grid has begun its stroke by now.
fn note_press(target: Element?, is_repeat: Bool) {
  is_on_popup = target?.closest(popups) is not none
  if not is_repeat { @began_on_popup = is_on_popup }
  if @began_on_popup and not is_on_popup { stroke.drop() }
}

task follow_clicks {
  // The count of clicks comes with `mousedown`, and not with `pointerdown`.
  document.on_mousedown(
    event => if @last_tap is none { note_press(event.target_element, event.detail > 1) },
    capture: true,
  )

  await sleep(forever)
}
