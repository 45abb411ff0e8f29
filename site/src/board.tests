import test_tabs { css, open_blank_tab, open_tab }
import ./eyes { expect_board_shows, lines_of }
import ./hands { take_all_hints }
import ./rules/plates
import ./rules/stroke { Stroke }

with test_tabs

test "the first plate shows a B under one slab" {
  tab = open_tab("/")
  expect tab.texts(css("h1")) == ["Seeing double"]
  expect tab.name_of(css("#board")) == "A dotted page, with the monogram B"
  expect tab.count(css(".crystal")) == 1
  expect tab.texts(css(".slabs li span")) == ["3 down"]
}

test "each dot under the first plate's slab has an arrow that points the way of its twin" {
  tab = open_tab("/")
  expect tab.count(css(".grain")) == 26
  expect tab.count(css(".grain[transform$='rotate(90)']")) == 26
}

test "each plate's board shows just the figure, dots, slabs and ink that it's judged by" {
  set_time_limit(2m)
  tab = open_blank_tab()
  for plate in plates.all {
    tab.visit("/?plate={plate.id}")
    expect_board_shows(tab, plate.puzzle())
  }
}

test "the last hint pencils in a whole answer to each plate" {
  set_time_limit(2m)
  tab = open_blank_tab()
  for plate in plates.all {
    tab.visit("/?plate={plate.id}")
    take_all_hints(tab)
    expect Stroke.through(plate.puzzle(), lines_of(tab, ".lead")[0])?.is_solved() == true
  }
}
