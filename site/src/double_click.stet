// Keeps the rest of a double click or tap from the puzzle that its first half opened.
//
// 1. The page's frame reports every click to `note_click`. If one leads to a new screen, it becomes
//    the opening click. A later press is a *repeat* if it's close to that, in time and place.
// 2. The frame also reports every press to `note_pointer_down`, which notes whether it's a repeat.
//    The desk can't do that, since a press may begin before a cut puzzle's desk has appeared.
// 3. The desk's `shield` drops the mousedown and the click that come of a repeat, which keeps it
//    from the buttons.
// 4. The board draws on pointerdown, which comes before both of those, and reaches the board before
//    the frame. So the shield would be too late, and the board asks `is_repeat` for itself.
import browser
import router

// When a press came, in milliseconds, and where in the window.
data Press { time: F64, x: F64, y: F64 }

const repeat_milliseconds = 500.0
const repeat_pixels = 30.0

fn Press.repeats(self, first: Press) -> Bool {
  @time - first.time <= repeat_milliseconds and (@x - first.x).hypot(@y - first.y) <= repeat_pixels
}

expect Press { time: 600.0, x: 18.0, y: 24.0 }.repeats(Press { time: 100.0, x: 0.0, y: 0.0 })
expect not Press { time: 601.0, x: 0.0, y: 0.0 }.repeats(Press { time: 100.0, x: 0.0, y: 0.0 })
expect not Press { time: 100.0, x: 22.0, y: -22.0 }.repeats(Press { time: 100.0, x: 0.0, y: 0.0 })

var latest_click: Press? = none   // It's none if a key made the click.
var opening_click: Press? = none  // The one that led to this screen, if any did.
var is_repeating = false          // Whether the latest press repeated that.

pub fn note_click(event: PointerEvent) {
  @latest_click = if event.click_count > 0 { press_of(event) } else { none }
}

task note_opening_click {
  restart on router.url

  @opening_click = if router.arrival == :pushed { @latest_click } else { none }
}

pub fn note_pointer_down(event: PointerEvent) { @is_repeating = is_repeat(event) }

// A repeat neither clicks nor focuses anything inside this element, however long it's held.
pub fn shield(element: HTMLElement) {
  element.on_mousedown(event => drop_if_repeating(event), capture: true)
  element.on_click(event => {
    drop_if_repeating(event)
    @is_repeating = false
  }, capture: true)
}

fn drop_if_repeating(event: MouseEvent) {
  if @is_repeating and event.detail > 0 {
    event.prevent_default()
    event.stop_propagation()
  }
}

pub fn is_repeat(pointer_down: PointerEvent) -> Bool {
  @opening_click is some(first) and press_of(pointer_down).repeats(first)
}

fn press_of(event: PointerEvent) -> Press {
  Press { time: event.time_stamp, x: event.client_x, y: event.client_y }
}
