import test_tabs { css, open_tab }
import ./hands { press_all, stroke_path }

with test_tabs

test "a look in the cabinet doesn't wipe an unfinished stroke" {
  tab = open_tab("/")
  press_all(tab, "space right right")
  tab.click(css(".tally"))
  tab.back()
  expect stroke_path(tab) == "M0 0L40 0L80 0"
}
