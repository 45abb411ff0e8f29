import test_tabs { BrowserTab, css }
import ./hands { gauges, open_phone, touch, wait_for_slabs }

with test_tabs

fn is_in_view(tab: BrowserTab, target: Str, window_height: Int) -> Bool {
  box = tab.bounding_box(target)
  box.y >= 0.0 and box.y + box.height <= F64(window_height)
}

test "on a phone, the tap that solves a figure leaves it whole, and a fresh tap lifts the slabs" {
  set_time_limit(2m)
  tab = open_phone()
  tab.visit("/?quarry=gentle-10")
  touch(tab, [(0, 0), (4, 0), (4, 6), (8, 6)])
  expect gauges(tab) == ["0 of 14 drops", "24 of 24 steps"] and tab.count(css(".lifted")) == 0
  expect is_in_view(tab, css("#board"), 664) and is_in_view(tab, "Lift the slabs", 664)
  tab.tap("Lift the slabs")
  expect tab.is_visible("Lower the slabs")
}

test "on a phone, the tap that solves a figure doesn't lift the slabs" {
  set_time_limit(2m)
  tab = open_phone()
  tab.visit("/?quarry=gentle-34")
  touch(tab, [(4, 4), (4, 0), (2, 2), (0, 0), (0, 6)])
  expect gauges(tab)[1] == "24 of 24 steps" and tab.count(css(".lifted")) == 0
}

test "a puzzle of your own that's solved by tapping is still solved after a reload" {
  set_time_limit(2m)
  tab = open_phone()
  tab.visit("/?initials=JFK")
  wait_for_slabs(tab)
  touch(tab, [(0, 4), (0, 5), (1, 6), (3, 6), (4, 5), (4, -2)])
  touch(tab, [(8, -2), (8, 0), (10, -2), (12, 0), (12, 2)])
  expect gauges(tab)[1] == "35 of 35 steps"
  tab.reload()
  wait_for_slabs(tab)
  expect gauges(tab)[1] == "35 of 35 steps"
}
