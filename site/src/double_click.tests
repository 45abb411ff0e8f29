import test_tabs { BrowserTab, css, open_tab, wait }
import ./hands { draw, gauges, press_all, stroke_path }

with test_tabs

// Clicks the middle of Gentle 2's tile, and then the same spot again.
fn click_tile_twice(tab: BrowserTab, pause: Duration) {
  tab.click("Quarry")
  tab.click(css(".tile[href$='gentle-2']"))
  wait(pause)
  tab.pointer_down()
  tab.pointer_up()
}

test "double-clicking a tile leaves its stroke alone, but a click a second later is a press" {
  set_time_limit(2m)
  tab = open_tab("/?quarry=gentle-2")
  draw(tab, [(0, 3), (0, 0), (3, 0), (3, -3), (6, -3), (7, -2), (7, -1), (6, 0), (4, 0), (5, 1)])
  for pause in [150ms, 400ms] {
    click_tile_twice(tab, pause)
    expect gauges(tab) == ["2 of 20 drops", "31 of 33 steps"]
    tab.reload()
    expect gauges(tab) == ["2 of 20 drops", "31 of 33 steps"]
  }

  click_tile_twice(tab, 1s)
  expect gauges(tab)[1] == "8 of 33 steps"
}

test "keys work at once after a tile is clicked, and so does a press after a key opened it" {
  set_time_limit(2m)
  tab = open_tab("/?show=quarry")
  tab.click(css(".tile[href$='gentle-2']"))
  tab.pointer_down()
  tab.press_in("Hint", "enter")
  tab.pointer_up()
  press_all(tab, "up space down")
  expect tab.count(css(".pencil")) == 1 and stroke_path(tab) == "M0 0L0 40"

  tab.click("Quarry")
  tab.hover(css(".tile[href$='gentle-3']"))
  tab.press_in(css(".tile[href$='gentle-3']"), "enter")
  tab.pointer_down()
  expect tab.count(css(".nib")) == 1
}
