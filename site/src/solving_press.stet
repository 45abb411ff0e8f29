// The press that solves a figure brings "Lift the slabs" into view, and presses nothing else. Those
// two go together, since scrolling can put a button under the finger.
import browser
import page

// The pixels that are left below the button, if the board can spare them.
const button_margin = 16.0

// The focus alone would scroll the button to the middle of the window, and the board out of it.
pub fn focus_and_scroll_to(button: HTMLElement) {
  button.focus(prevent_scroll: true)
  board = page.rect("#board") else panic("a desk has a board")
  overhang = button.get_bounding_client_rect().bottom - F64(Window.size().1)
  if overhang > 0.0 {
    window.scroll_by(top: scroll_distance(overhang.ceil(), board.y.floor()))
  }
}

// The button hangs this far below the window, and has to come into view whatever that costs. Its
// margin comes only out of the room that's then left above the board.
fn scroll_distance(overhang: F64, room_above_board: F64) -> F64 {
  room_left = max(room_above_board - overhang, 0.0)
  overhang + min(button_margin, room_left)
}

expect scroll_distance(50.0, 200.0) == 66.0
expect scroll_distance(50.0, 55.0) == 55.0
expect scroll_distance(50.0, 20.0) == 50.0

// A tap ends by clicking whatever is under the finger by then, unless this is called as it lifts.
pub fn cancel_click(touch_end: BasicEvent) { touch_end.prevent_default() }
