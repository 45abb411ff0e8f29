import test_tabs { css, open_blank_tab, open_tab }
import ./eyes { expect_board_shows, target_in }
import ./rules/plates

with test_tabs

test "each plate's board shows just the figure, dots, slabs and ink that it's judged by" {
  set_time_limit(2m)
  tab = open_blank_tab()
  for plate in plates.all {
    tab.visit("/?plate={plate.id}")
    expect_board_shows(tab, plate.puzzle())
  }
}

test "the cabinet shows the same figures" {
  tab = open_tab("/?show=cabinet")
  for plate in plates.all {
    expect target_in(tab, "a[href$='plate={plate.id}']") == plate.puzzle().figure
  }
}
