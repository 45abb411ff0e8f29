import test_tabs { becomes_true, css, open_tab, role }
import ./eyes { expect_board_shows }
import ./hands { wait_for_slabs }
import ./solutions { solve }

with test_tabs

fn level_al() -> Level {
  level_for(cutter.cut([:a, :l]) else panic("there's no puzzle"))
}

test "a name becomes a puzzle, which can be solved" {
  set_time_limit(2m)
  tab = open_tab("/")
  tab.click("Cut your own")
  tab.type("Name or initials", "ada lovelace")
  expect tab.is_visible(role(:img, "The letters AL"))
  tab.click("Cut the slabs")
  wait_for_slabs(tab)
  expect tab.texts(css("h1")) == ["A. L."]

  solve(tab, level_al())
  tab.click("Lift the slabs")
  expect tab.is_visible("Cut another") and tab.texts(css(".tally")) == ["0/18"]
  expect tab.stored_keys(:local) == ["stroke/AL"]
}

test "a friend who opens the link gets the same slabs" {
  set_time_limit(2m)
  tab = open_tab("/?initials=JSB")
  wait_for_slabs(tab)
  tab.click("Copy a link to this puzzle")
  expect (tab.copied() else "").ends_with("/?initials=JSB")
  friend = open_tab("/?initials=JSB", browser: "phone")
  wait_for_slabs(friend)
  expect friend.texts(css(".slabs li")) == tab.texts(css(".slabs li"))
}

// rules/cutter.tests pins these puzzles as native code cuts them. The page cuts them in JavaScript.
test "a cut puzzle's link opens the pinned puzzle, however its initials are written" {
  set_time_limit(2m)
  (written, initials) =
    each(("AL", "AL"), ("ada%20lovelace", "AL"), ("j.r.r.", "JRR"), ("XXX", "XXX"))
  letters = initials_of(initials) else panic("those aren't initials")
  cut = cutter.cut(letters) else panic("there's no puzzle")
  tab = open_tab("/?initials={written}")
  wait_for_slabs(tab)
  expect_board_shows(tab, cut.puzzle)
}

test "the form for initials says what's wrong with one letter, until it's changed" {
  tab = open_tab("/?show=initials")
  tab.type("Name or initials", "A")
  tab.click("Cut the slabs")
  expect tab.texts(role(:alert)) == ["A monogram needs two or three initials, from A to Z."]
  tab.type("Name or initials", "AB")
  expect tab.count(role(:alert)) == 0
}

test "a link with bad initials opens the form" {
  expect open_tab("/?initials=42").texts(css("h1")) == ["Cut your own"]
}

test "three letters that have no puzzle lead to two that have" {
  set_time_limit(2m)
  tab = open_tab("/?initials=HAN")
  expect becomes_true(20s, () => tab.is_visible("No slabs were found that fit HAN."))
  tab.click("Try HN instead")
  wait_for_slabs(tab)
  expect tab.texts(css("h1")) == ["H. N."]
}

test "the answer to a puzzle of your own is there when you open its link again" {
  set_time_limit(2m)
  tab = open_tab("/?initials=AL")
  wait_for_slabs(tab)
  solve(tab, level_al())
  tab.visit("/?initials=ada%20lovelace")
  wait_for_slabs(tab)
  expect tab.is_visible("Lift the slabs")
}

test "on a phone, each of AMK's six offsets can be matched to its slab by its mark" {
  set_time_limit(2m)
  tab = open_tab("/?initials=AMK")
  tab.resize(360, 740)
  wait_for_slabs(tab)
  expect tab.texts(css(".slabs li")) == [
    "A 8 left, 3 up",
    "B 4 up",
    "C 4 right, 1 up",
    "D 4 right, 3 up",
    "E 8 right, 3 down",
    "F 8 right, 1 up",
  ]

  expect tab.texts(css("#board .mark")) == ["A", "B", "C", "D", "E", "F"]
  expect tab.bounding_boxes(css(".mark-face rect")).all(box => box.height >= 12.0)
  expect not tab.overflows_horizontally(css("html, header, main"))
}

test "a mark with no room on its slab is tied to it" {
  set_time_limit(2m)
  tab = open_tab("/?initials=AFK")
  wait_for_slabs(tab)
  expect_board_shows(tab, cutter.cut([:a, :f, :k])?.puzzle else panic("there's no puzzle"))
  expect tab.attribute(css(".mark-1 .tie"), "d") == "M100.0 140.0L83.0 157.0"
}
