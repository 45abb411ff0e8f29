import test_tabs { becomes_true, css, open_blank_tab, open_tab, role }
import ./eyes { expect_board_shows, ink_on_board, pairs_of, target_in }
import ./hands { carry_on, draw, press_all, stroke_path, take_all_hints, tallies, tap, tile }
import ./rules/quarry { Grade }
import ./solutions { answer_to, answers_to, quarry_level, solve, stored_form }

with test_tabs

test "a quarry address opens its puzzle, with just the figure, slabs and ink that it's judged by" {
  set_time_limit(5m)
  tab = open_blank_tab()
  (grade, title) = each((Grade.gentle, "Gentle"), (:tricky, "Tricky"), (:fiendish, "Fiendish"))
  for i, level in grade.levels() {
    tab.visit("/?quarry={title.lower_ascii()}-{i + 1}")
    expect tab.texts(css("hgroup .caption")) == ["{title} {i + 1} of 50"]
    expect_board_shows(tab, level.puzzle())
  }
}

test "a quarry puzzle plays like a plate, with hints, Undo and the reveal" {
  set_time_limit(2m)
  tab = open_tab("/?quarry=fiendish-50")
  press_all(tab, "space right")
  tab.click("Undo")
  expect stroke_path(tab) == "M0 0"
  take_all_hints(tab)
  draw(tab, pairs_of(tab, ".lead"))
  expect ink_on_board(tab) == target_in(tab, "#board")
  tab.click("Lift the slabs")
  expect tab.count(css(".scrawl")) == 1 and tab.texts(css(".tally")) == ["0/18"]
  expect tab.stored_keys(:local).sorted() == ["quarry", "stroke/fiendish-50"]
}

test "a quarry puzzle's link can be copied" {
  tab = open_tab("/?quarry=tricky-7")
  tab.click("Copy a link to this puzzle")
  expect (tab.copied() else "").ends_with("/?quarry=tricky-7")
}

test "an address that names both a plate and a quarry puzzle opens the plate" {
  expect open_tab("/?plate=strays&quarry=tricky-7").texts(css("h1")) == ["Mind the strays"]
}

test "the quarry starts with three grades of 50 tiles, and Carry on opens a grade's first" {
  set_time_limit(2m)
  tab = open_tab("/?show=quarry")
  expect tab.texts(css("h2")) == ["Gentle 0 of 50", "Tricky 0 of 50", "Fiendish 0 of 50"]
  for grade in Grade.all {
    tiles = tab.texts(css("section[aria-label='{grade.title}'] .tile"))
    expect tiles == List.filled_by(50, i => "{i + 1}")
    for number in 1..=50 {
      expect tab.texts(css(tile("{grade.name}-{number}"))) == ["{number}"]
    }
  }

  expect tab.count(css(".scrawl")) == 0 and tab.stored_keys(:local).is_empty()
  tab.click(carry_on("Fiendish"))
  expect tab.address() == "/?quarry=fiendish-1" and tab.is_visible("Fiendish 1 of 50")
  tab.back()
  tab.click(css(tile("tricky-43")))
  expect tab.is_visible("Tricky 43 of 50")
}

test "an address with no quarry puzzle says that there's no such puzzle, and shows the quarry" {
  set_time_limit(2m)
  id = each("gentle-0", "gentle-51", "gentle-07", "easy-1", "Gentle-1", "gentle-%2B1", "strays", "")
  tab = open_tab("/?quarry={id}")
  expect tab.texts(role(:alert)) == ["There's no such puzzle, so here's the whole quarry."]
  expect tab.texts(css("h1")) == ["The quarry"] and tab.count(css(".tile")) == 150
}

test "a tile says Begun once a step is drawn, and keeps its scrawl after Draw again" {
  set_time_limit(3m)
  answer = answer_to(quarry_level(:tricky, 7))
  tab = open_tab("/?quarry=tricky-7")
  quarry = open_tab("/?show=quarry")
  tap(tab, answer[0].0, answer[0].1)
  expect stroke_path(tab) != "" and quarry.texts(css(tile("tricky-7"))) == ["7"]

  draw(tab, answer[..3])
  expect quarry.texts(css(".tile:has(small)")) == ["7 Begun"]
  expect quarry.texts(css(tile("tricky-7"))) == ["7 Begun"]
  tab.reload()
  expect pairs_of(tab, "#board .stroke") == answer[..3]

  draw(tab, answer[2..])
  tab.click("Lift the slabs")
  revealed = tab.attribute(css(".scrawl path:first-child"), "d") else panic("there's no scrawl")
  tab.click("Draw again")
  draw(tab, answer[..2])
  tab.reload()
  expect pairs_of(tab, "#board .stroke") == answer[..2]

  tab.visit("/?show=quarry")
  expect tab.attribute(css("{tile("tricky-7")} .scrawl path:first-child"), "d") == revealed
  expect not tab.has_text(css("main"), "Begun") and tab.count(css(".scrawl")) == 1
  expect tallies(tab) == ["0 of 50", "1 of 50", "0 of 50"]
}

test "a kept stroke that can't be drawn doesn't count as begun" {
  tab = open_blank_tab()
  tab.store(:local, "stroke/gentle-1", `{"dots":[[0,0],[2,0]]}`)
  tab.store(:local, "stroke/gentle-2", `{"dots":[[0,`)
  tab.store(:local, "stroke/gentle-3", `{"dots":[[0,0],[1,0]]}`)
  tab.visit("/?show=quarry")
  expect tab.texts(css(".tile:has(small)")) == ["3 Begun"]
}

test "a quarry puzzle shares no stroke or answer with a cut one that has the same initials" {
  set_time_limit(3m)
  tab = open_tab("/?quarry=gentle-1")
  solve(tab, quarry_level(:gentle, 1))
  solved = stroke_path(tab)
  expect tab.texts(css("h1")) == ["F. R."]
  tab.visit("/?initials=FR")
  expect becomes_true(20s, () => stroke_path(tab) == "")
  press_all(tab, "space down")
  expect stroke_path(tab) == "M0 0L0 40"
  tab.visit("/?quarry=gentle-1")
  expect tab.is_visible("Lift the slabs") and stroke_path(tab) == solved

  expect Grade.gentle.levels()[1].title == "P. R."
  tab.visit("/?initials=PR")
  expect becomes_true(20s, () => tab.is_visible("Hint"))
  take_all_hints(tab)
  draw(tab, pairs_of(tab, ".lead"))
  expect tab.is_visible("Lift the slabs")
  tab.visit("/?show=quarry")
  expect tab.texts(css(tile("gentle-2"))) == ["2"] and tallies(tab)[0] == "1 of 50"
}

test "Next puzzle goes round from 50 to the first that's unsolved" {
  set_time_limit(3m)
  tab = open_blank_tab()
  for number in [1, 2, 49, 50] {
    tab.visit("/?quarry=gentle-{number}")
    solve(tab, quarry_level(:gentle, number))
  }

  expect not tab.is_visible("Next puzzle")
  tab.click("Lift the slabs")
  tab.click("Next puzzle")
  expect tab.is_visible("Gentle 3 of 50") and stroke_path(tab) == ""
  tab.visit("/?show=quarry")
  expect tallies(tab) == ["4 of 50", "0 of 50", "0 of 50"] and tab.texts(css(".tally")) == ["0/18"]
}

test "Next puzzle goes forward past a solved one, before it goes back for an earlier one" {
  set_time_limit(2m)
  tab = open_blank_tab()
  tab.store(:local, "quarry", stored_form(answers_to([quarry_level(:tricky, 8)])))
  tab.visit("/?quarry=tricky-7")
  solve(tab, quarry_level(:tricky, 7))
  tab.click("Lift the slabs")
  tab.click("Next puzzle")
  expect tab.address() == "/?quarry=tricky-9"
}

test "with a whole grade solved, Next puzzle opens the quarry, and the grade has no Carry on" {
  set_time_limit(2m)
  tab = open_blank_tab()
  tab.store(:local, "quarry", stored_form(answers_to(Grade.gentle.levels()[..49])))
  tab.visit("/?quarry=gentle-50")
  solve(tab, quarry_level(:gentle, 50))
  tab.click("Lift the slabs")
  tab.click("Next puzzle")
  expect tab.address() == "/?show=quarry" and tallies(tab) == ["50 of 50", "0 of 50", "0 of 50"]
  expect tab.count(carry_on("Gentle")) == 0 and tab.count(carry_on("Tricky")) == 1
}

test "on a phone, a tile far down the quarry opens its puzzle at the top" {
  set_time_limit(2m)
  tab = open_tab("/?show=quarry")
  tab.resize(360, 640)
  tab.click(css(tile("fiendish-50")))
  expect tab.is_visible("Fiendish 50 of 50") and tab.bounding_box(css("header")).y == 0.0
}
