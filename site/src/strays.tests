import json
import test_tabs { BrowserTab, becomes_true, css, open_blank_tab, open_tab }
import ./eyes { lines_of }
import ./hands { draw, gauges, hold, point, press_all, solve_first_plate, status, stroke_path, tap }
import ./rules/grid { line_through }

with test_tabs

const plate_4 = "/?plate=strays"

// The browser drops the second number if it's 0.
fn nib_at(x: Int, y: Int) -> Text {
  if y == 0 { "translate: {x * 40}px;" } else { "translate: {x * 40}px {y * 40}px;" }
}

// Whether the page shows just this line, with the pen at its last corner.
fn shows_line(tab: BrowserTab, corners: [(Int, Int)]) -> Bool {
  (x, y) = corners[corners.size - 1]
  lines_of(tab, "#board .stroke") == [line_through(corners)]
    and tab.attribute(css(".nib"), "style") == nib_at(x, y)
}

fn strays(tab: BrowserTab) -> Int { tab.count(css(".stray")) }

test "Rub out strays takes those at the pen's end, and one Undo brings them back" {
  tab = open_tab(plate_4)
  draw(tab, [(0, 0), (0, 3), (2, 3)])
  expect strays(tab) == 2 and gauges(tab)[0] == "2 of 7 drops"
  tab.click("Rub out strays")
  expect shows_line(tab, [(0, 0), (0, 3)]) and strays(tab) == 0
  expect gauges(tab) == ["4 of 7 drops", "6 of 13 steps"]
  expect status(tab) == "No strays so far, and 7 steps to cover."
  expect tab.is_disabled("Rub out strays")
  tab.click("Undo")
  expect shows_line(tab, [(0, 0), (0, 3), (2, 3)]) and strays(tab) == 2
}

test "O rubs out strays at the start, and the ink that comes back solves the plate" {
  tab = open_tab(plate_4)
  draw(tab, [(2, 3), (0, 3), (0, 0), (2, 0)])
  expect strays(tab) == 2 and gauges(tab)[0] == "0 of 7 drops"
  tab.press("o")
  expect shows_line(tab, [(0, 3), (0, 0), (2, 0)])
  expect gauges(tab) == ["2 of 7 drops", "10 of 13 steps"]
  press_all(tab, "right right")
  expect tab.is_visible("Lift the slabs") and tab.texts(css(".tally")) == ["1/18"]
  expect not tab.is_visible("Rub out strays")
  tab.press("o")
  expect gauges(tab) == ["0 of 7 drops", "13 of 13 steps"]
}

test "strays are rubbed out from both ends at once" {
  tab = open_tab(plate_4)
  draw(tab, [(1, 3), (0, 3), (0, 0), (1, 1)])
  expect strays(tab) == 3
  tab.click("Rub out strays")
  expect shows_line(tab, [(0, 3), (0, 0)]) and gauges(tab)[0] == "4 of 7 drops"
}

test "if every twin is a stray, rubbing them out leaves the page blank" {
  tab = open_tab(plate_4)
  draw(tab, [(0, 3), (3, 3)])
  expect strays(tab) == 3 and gauges(tab)[1] == "3 of 13 steps"
  tab.click("Rub out strays")
  expect stroke_path(tab) == "" and tab.count(css(".nib")) == 0
  expect gauges(tab) == ["7 of 7 drops", "0 of 13 steps"] and tab.is_disabled("Start over")
  tap(tab, 4, 0)
  expect shows_line(tab, [(4, 0)])
}

test "rubbing out strays in the quarry keeps the hint, and saves what's left" {
  tab = open_tab("/?quarry=tricky-7")
  tab.click("Hint")
  draw(tab, [(0, 0), (2, 0), (2, -2)])
  expect strays(tab) == 2
  tab.click("Rub out strays")
  expect shows_line(tab, [(2, 0), (2, -2)]) and gauges(tab) == ["16 of 18 drops", "4 of 30 steps"]
  expect tab.count(css(".pencil circle")) == 1
  tab.reload()
  expect shows_line(tab, [(2, 0), (2, -2)])
  tab.click("Quarry")
  expect tab.texts(css(".tile:has(small)")) == ["7 Begun"]
}

test "with a dry pen and no stray, O changes nothing, and is no move to undo" {
  tab = open_tab("/")
  corners = [(0, 6), (0, 0), (3, 0), (4, 1), (4, 2), (3, 3)]
  draw(tab, corners)
  expect gauges(tab) == ["0 of 12 drops", "18 of 21 steps"] and tab.is_disabled("Rub out strays")
  screen = tab.screen()
  tab.press("o")
  expect shows_line(tab, corners) and tab.screen() == screen
  tab.click("Undo")
  expect stroke_path(tab) == ""
}

test "rubbing out a stray in the middle leaves the longer piece, and one Undo brings back both" {
  tab = open_tab(plate_4)
  corners = [(4, 0), (1, 0), (0, 1), (0, 3)]
  tap(tab, 4, 0)
  press_all(tab, "left left left z down down")
  expect shows_line(tab, corners) and strays(tab) == 2
  tab.click("Rub out strays")
  expect shows_line(tab, [(4, 0), (1, 0)]) and strays(tab) == 0
  expect gauges(tab)[0] == "4 of 7 drops"
  tab.click("Undo")
  expect shows_line(tab, corners)
}

test "rubbing out a loop of strays in the middle costs no good step" {
  tab = open_tab(plate_4)
  press_all(tab, "space down right down q down")
  expect shows_line(tab, [(0, 0), (0, 1), (1, 1), (1, 2), (0, 1), (0, 2)])
  tab.press("o")
  expect shows_line(tab, [(0, 0), (0, 2)]) and strays(tab) == 0
}

test "O in the middle of a drag ends it, and one Undo brings back all that it had drawn" {
  tab = open_tab(plate_4)
  hold(tab, [(0, 0), (0, 3), (2, 3)])
  tab.press("o")
  point(tab, 1, 3)
  tab.pointer_up()
  expect shows_line(tab, [(0, 0), (0, 3)])
  tab.click("Undo")
  expect shows_line(tab, [(0, 0), (0, 3), (2, 3)])
  tab.click("Undo")
  expect stroke_path(tab) == "" and tab.is_disabled("Undo")
}

test "with no stray, O leaves a drag, a remark and the focus as they are" {
  tab = open_tab(plate_4)
  hold(tab, [(0, 0), (0, 1)])
  tab.press("o")
  point(tab, 0, 2)
  tab.pointer_up()
  expect shows_line(tab, [(0, 0), (0, 2)])
  tap(tab, 4, 0)
  tab.press_in("Hint", "o")
  expect status(tab) == "One stroke only. Carry on from either end of your line."
  expect tab.is_focused("Hint")
}

test "a saved answer stays, even if rubbing out strays leaves the page blank" {
  tab = open_tab("/")
  solve_first_plate(tab)
  answers = tab.stored(:local, "answers")
  tab.click("Draw again")
  press_all(tab, "space c o")
  tab.reload()
  expect stroke_path(tab) == "" and tab.texts(css(".tally")) == ["1/18"]
  expect tab.stored(:local, "answers") == answers
}

test "the help lists O as the key that rubs out strays" {
  tab = open_tab("/")
  tab.click("How to play")
  expect tab.texts(css(".keys > div")).has("Rub out strays O")
}

// No cut puzzle has more ways through it than BHR, and this was its worst stroke in a long search.
test "strays are rubbed out of the most tangled stroke that's known" {
  set_time_limit(5m)
  tab = open_blank_tab()
  dots = line_through([
    (3, 0), (4, 1), (4, 2), (3, 3), (4, 4), (4, 5), (6, 5), (6, 3), (3, 3), (3, 5), (4, 5), (6, 7),
    (6, 5), (7, 4), (7, 3), (6, 2), (6, 3), (7, 2), (3, 2), (3, 3), (2, 3), (2, 6), (3, 6), (4, 5),
    (4, 6), (3, 5), (3, 7),
  ])

  tab.store(:local, "stroke/BHR", `{"dots":` + json.encode(dots.map(dot => (dot.x, dot.y))) + "}")
  tab.visit("/?initials=BHR")
  expect becomes_true(60s, () => tab.is_visible("Hint"))
  expect gauges(tab)[0] == "0 of 39 drops"
  tab.click("Rub out strays")
  expect gauges(tab)[0] == "6 of 39 drops" and strays(tab) == 0
}
