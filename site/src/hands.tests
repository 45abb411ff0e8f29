// What a player does on the page, and what they can read from it, in dots.
import test_tabs { BrowserTab, becomes_true, css, open_blank_tab, wait }

pub const unsaved_notice = "Your changes couldn't be saved on this device."

pub fn point(tab: BrowserTab, x: Int, y: Int) {
  tab.point_at(css("#board"), F64(x * 40), F64(y * 40))
}

// Presses at the first corner, and drags through the rest without letting go.
pub fn hold(tab: BrowserTab, corners: [(Int, Int)]) {
  for i, (x, y) in corners {
    point(tab, x, y)
    if i == 0 { tab.pointer_down() }
  }
}

pub fn draw(tab: BrowserTab, corners: [(Int, Int)]) {
  hold(tab, corners)
  tab.pointer_up()
}

pub fn tap(tab: BrowserTab, x: Int, y: Int) { draw(tab, [(x, y)]) }

pub fn open_phone() -> BrowserTab {
  tab = open_blank_tab()
  tab.add_touch_screen()
  tab.resize(390, 664)
  tab
}

// Taps each dot with a finger.
pub fn touch(tab: BrowserTab, dots: [(Int, Int)]) {
  for (x, y) in dots {
    tab.finger_down(css("#board"), F64(x * 40), F64(y * 40))
    wait(80ms)
    tab.finger_up()
  }
}

pub fn wait_for_slabs(tab: BrowserTab) {
  expect becomes_true(20s, () => tab.is_visible(css("#board")))
}

pub fn press_all(tab: BrowserTab, keys: Str) {
  for key in keys.words() { tab.press(key) }
}

pub fn take_all_hints(tab: BrowserTab) {
  while tab.is_enabled("Hint") { tab.click("Hint") }
}

pub fn solve_first_plate(tab: BrowserTab) {
  draw(tab, [(0, 0), (3, 0), (4, 1), (4, 2), (3, 3), (0, 3), (0, 0)])
}

pub fn stroke_path(tab: BrowserTab) -> Text? { tab.attribute(css("#board .stroke"), "d") }

pub fn status(tab: BrowserTab) -> Text { tab.texts(css(".remark")).join("") }

pub fn gauges(tab: BrowserTab) -> List<Text> { tab.texts(css(".gauge .reading")) }

// How many of each grade the quarry says are solved.
pub fn tallies(tab: BrowserTab) -> List<Text> { tab.texts(css(".count")) }

pub fn tile(id: Str) -> Text { ".tile[href$='quarry={id}']" }

pub fn carry_on(grade: Str) -> Text { css("section[aria-label='{grade}'] a", text: "Carry on") }
