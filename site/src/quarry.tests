import test_tabs { BrowserTab, css, open_blank_tab, open_tab, role }
import ./eyes { expect_board_shows, ink_on_board, lines_of, target_in }
import ./hands { draw, press_all, stroke_path }
import ./rules/quarry { Grade }

with test_tabs

test "an address opens its puzzle, with just the figure, slabs and ink that it's judged by" {
  set_time_limit(5m)
  tab = open_blank_tab()
  (grade, title) = each((Grade.gentle, "Gentle"), (:tricky, "Tricky"), (:fiendish, "Fiendish"))
  for i, plate in grade.plates() {
    tab.visit("/?quarry={title.lower_ascii()}-{i + 1}")
    expect tab.texts(css("hgroup .caption")) == ["{title} {i + 1} of 50"]
    expect_board_shows(tab, plate.puzzle())
  }
}

test "it plays like a plate, with hints, Undo and the reveal" {
  set_time_limit(2m)
  tab = open_tab("/?quarry=fiendish-50")
  press_all(tab, "space right")
  tab.click("Undo")
  expect stroke_path(tab) == "M0 0"
  while tab.is_enabled("Hint") { tab.click("Hint") }

  draw(tab, lines_of(tab, ".lead")[0].map(dot => (dot.x, dot.y)))
  expect ink_on_board(tab) == target_in(tab, "#board")
  tab.click("Lift the slabs")
  expect tab.count(css(".scrawl")) == 1 and tab.texts(css(".tally")) == ["0/18"]
  expect tab.stored_keys(:local).sorted() == ["quarry", "stroke/fiendish-50"]
}

test "its link can be copied" {
  tab = open_tab("/?quarry=tricky-7")
  tab.click("Copy a link to this puzzle")
  expect (tab.copied() else "").ends_with("/?quarry=tricky-7")
}

test "an older link isn't taken over by a quarry puzzle that it also names" {
  expect open_tab("/?plate=strays&quarry=tricky-7").texts(css("h1")) == ["Mind the strays"]
}
