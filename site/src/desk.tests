import test_tabs { css, open_tab }
import ./hands { draw, gauges, hold, press_all, stroke_path, tap }

with test_tabs

test "a look in the cabinet doesn't wipe an unfinished stroke" {
  tab = open_tab("/")
  press_all(tab, "space right right")
  tab.click(css(".tally"))
  tab.back()
  expect stroke_path(tab) == "M0 0L40 0L80 0"
}

type Change = key | held_drag | taps | switch_ends | undo | start_over | solve

test "the board comes back as it was left, whatever changed it last" {
  set_time_limit(3m)
  tab = open_tab("/?plate=two-crystals")
  tap(tab, 0, 0)
  match each(Change.key, :held_drag, :taps, :switch_ends, :undo, :start_over, :solve) {
    :key => tab.press("c")
    :held_drag => hold(tab, [(0, 0), (0, 3)])
    :taps => tap(tab, 0, 4)
    :switch_ends => press_all(tab, "down space")
    :undo => press_all(tab, "down down ctrl+z")
    :start_over => press_all(tab, "down r")
    :solve => draw(tab, [(0, 0), (0, 2), (4, 2), (4, 6)])
  }

  later = open_tab("/?plate=two-crystals")
  expect stroke_path(later) == stroke_path(tab) and gauges(later) == gauges(tab)
  later.visit("/?plate=seeing-double")
  expect stroke_path(later) == ""
}
