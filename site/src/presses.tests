import test_tabs { BrowserTab, css, open_tab, wait }
import ./hands { draw, gauges, open_phone, press_all, stroke_path, touch, wait_for_slabs }

with test_tabs

fn is_in_view(tab: BrowserTab, target: Str, window_height: Int) -> Bool {
  box = tab.bounding_box(target)
  box.y >= 0.0 and box.y + box.height <= F64(window_height)
}

test "on a phone, the tap that solves a figure leaves it whole, and a fresh tap lifts the slabs" {
  set_time_limit(2m)
  tab = open_phone()
  tab.visit("/?quarry=gentle-10")
  touch(tab, [(0, 0), (4, 0), (4, 6), (8, 6)])
  expect gauges(tab) == ["0 of 14 drops", "24 of 24 steps"] and tab.count(css(".lifted")) == 0
  expect is_in_view(tab, css("#board"), 664) and is_in_view(tab, "Lift the slabs", 664)
  tab.tap("Lift the slabs")
  expect tab.is_visible("Lower the slabs")
}

test "nor does that tap lift the slabs" {
  set_time_limit(2m)
  tab = open_phone()
  tab.visit("/?quarry=gentle-34")
  touch(tab, [(4, 4), (4, 0), (2, 2), (0, 0), (0, 6)])
  expect gauges(tab)[1] == "24 of 24 steps" and tab.count(css(".lifted")) == 0
}

test "a puzzle of your own that's solved by tapping is still solved after a reload" {
  set_time_limit(2m)
  tab = open_phone()
  tab.visit("/?initials=JFK")
  wait_for_slabs(tab)
  touch(tab, [(0, 4), (0, 5), (1, 6), (3, 6), (4, 5), (4, -2)])
  touch(tab, [(8, -2), (8, 0), (10, -2), (12, 0), (12, 2)])
  expect gauges(tab)[1] == "35 of 35 steps"
  tab.reload()
  wait_for_slabs(tab)
  expect gauges(tab)[1] == "35 of 35 steps"
}

// Clicks the middle of Gentle 2's tile, and then the same spot again.
fn click_tile_twice(tab: BrowserTab, pause: Duration) {
  tab.click("Quarry")
  tab.click(css(".tile[href$='gentle-2']"))
  wait(pause)
  tab.pointer_down()
  tab.pointer_up()
}

test "double-clicking a tile leaves its stroke alone, but a click a second later is a press" {
  set_time_limit(2m)
  tab = open_tab("/?quarry=gentle-2")
  draw(tab, [(0, 3), (0, 0), (3, 0), (3, -3), (6, -3), (7, -2), (7, -1), (6, 0), (4, 0), (5, 1)])
  for pause in [150ms, 400ms] {
    click_tile_twice(tab, pause)
    expect gauges(tab) == ["2 of 20 drops", "31 of 33 steps"]
    tab.reload()
    expect gauges(tab) == ["2 of 20 drops", "31 of 33 steps"]
  }

  click_tile_twice(tab, 1s)
  expect gauges(tab)[1] == "8 of 33 steps"
}

test "keys work at once after a tile is clicked, and so does a press after a key opened it" {
  set_time_limit(2m)
  tab = open_tab("/?show=quarry")
  tab.click(css(".tile[href$='gentle-2']"))
  tab.pointer_down()
  tab.press_in("Hint", "enter")
  tab.pointer_up()
  press_all(tab, "up space down")
  expect tab.count(css(".pencil")) == 1 and stroke_path(tab) == "M0 0L0 40"

  tab.click("Quarry")
  tab.hover(css(".tile[href$='gentle-3']"))
  tab.press_in(css(".tile[href$='gentle-3']"), "enter")
  tab.pointer_down()
  expect tab.count(css(".nib")) == 1
}
