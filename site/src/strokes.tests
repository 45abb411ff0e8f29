import test_tabs { css, open_blank_tab, open_tab }
import ./hands {
  draw, gauges, hold, press_all, solve_first_plate, stroke_path, tap, unsaved_notice,
  wait_for_slabs,
}

with test_tabs

test "a look in the cabinet doesn't wipe an unfinished stroke" {
  tab = open_tab("/")
  press_all(tab, "space right right")
  tab.click(css(".tally"))
  tab.back()
  expect stroke_path(tab) == "M0 0L40 0L80 0"
}

type Change = key | held_drag | taps | switch_ends | undo | start_over | solve

test "the board comes back as it was left, whatever changed it last" {
  set_time_limit(3m)
  tab = open_tab("/?plate=two-crystals")
  tap(tab, 0, 0)
  match each(Change.key, :held_drag, :taps, :switch_ends, :undo, :start_over, :solve) {
    :key => tab.press("c")
    :held_drag => hold(tab, [(0, 0), (0, 3)])
    :taps => tap(tab, 0, 4)
    :switch_ends => press_all(tab, "down space")
    :undo => press_all(tab, "down down ctrl+z")
    :start_over => press_all(tab, "down r")
    :solve => draw(tab, [(0, 0), (0, 2), (4, 2), (4, 6)])
  }

  later = open_tab("/?plate=two-crystals")
  expect stroke_path(later) == stroke_path(tab) and gauges(later) == gauges(tab)
  later.visit("/?plate=seeing-double")
  expect stroke_path(later) == ""
}

test "a saved stroke that can't be read, or drawn, leaves a blank page that works" {
  tab = open_blank_tab()
  dots = each("[[0,", "[[0,0],[2,0]]", "[[0,0],[9000000000,0]]")
  tab.store(:local, "stroke/strays", `{"dots":` + dots + `}`)
  tab.visit("/?plate=strays")
  expect stroke_path(tab) == ""
  press_all(tab, "space right")
  expect tab.stored(:local, "stroke/strays") == `{"dots":[[0,0],[1,0]]}`
}

test "two tabs on one plate leave each other's pens alone, and the later move is kept" {
  first = open_tab("/")
  second = open_tab("/")
  press_all(first, "space right")
  press_all(second, "space down")
  first.press("right")
  expect stroke_path(first) == "M0 0L40 0L80 0" and stroke_path(second) == "M0 0L0 40"
  second.reload()
  expect stroke_path(second) == "M0 0L40 0L80 0"
}

test "with no room to save, a drag still draws its whole line, and the page says so once" {
  tab = open_tab("/")
  tab.set_storage_full(true)
  solve_first_plate(tab)
  expect tab.is_visible("Lift the slabs")
  expect tab.screen().split_text("couldn't be saved").list().size == 2
}

test "a stroke that there was no room for is still there after a look at another screen" {
  set_time_limit(2m)
  tab = open_tab("/?quarry=gentle-1")
  tab.set_storage_full(true)
  press_all(tab, "space right right")
  tab.click("Quarry")
  expect tab.texts(css(".tile:has(small)")) == ["1 Begun"]
  if each(true, false) { tab.back() } else { tab.click(css(".tile:has(small)")) }
  expect stroke_path(tab) == "M0 0L40 0L80 0"
}

test "a puzzle of your own says again that there's no room when it's solved, but not at each step" {
  set_time_limit(2m)
  tab = open_tab("/?initials=AL")
  wait_for_slabs(tab)
  tab.set_storage_full(true)
  draw(tab, [(1, 1), (2, 0)])
  tab.click("Dismiss")
  draw(tab, [(2, 0), (4, 2), (4, 8)])
  expect not tab.is_visible(unsaved_notice)
  draw(tab, [(4, 8), (8, 8)])
  expect tab.is_visible("Lift the slabs") and tab.is_visible(unsaved_notice)
}
