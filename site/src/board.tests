import test_tabs { css, open_blank_tab, open_tab }
import ./eyes { expect_board_shows, lines_of, target_in }
import ./hands { take_all_hints }
import ./rules/plates
import ./rules/stroke { Stroke }

with test_tabs

test "each plate's board shows just the figure, dots, slabs and ink that it's judged by" {
  set_time_limit(2m)
  tab = open_blank_tab()
  for plate in plates.all {
    tab.visit("/?plate={plate.id}")
    expect_board_shows(tab, plate.puzzle())
  }
}

test "the cabinet shows the same figures" {
  tab = open_tab("/?show=cabinet")
  for plate in plates.all {
    expect target_in(tab, "a[href$='plate={plate.id}']") == plate.puzzle().figure
  }
}

test "the last hint pencils in a whole answer to each plate" {
  set_time_limit(2m)
  tab = open_blank_tab()
  for plate in plates.all {
    tab.visit("/?plate={plate.id}")
    take_all_hints(tab)
    expect Stroke.through(plate.puzzle(), lines_of(tab, ".lead")[0])?.is_solved() == true
  }
}
