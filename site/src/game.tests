import test_tabs { becomes_true, css, open_tab }
import ./hands { draw, gauges, hold, point, solve_first_plate, status, stroke_path, tap }

with test_tabs

test "a line under the slab has a twin, and the part outside has none" {
  tab = open_tab("/")
  expect gauges(tab) == ["12 of 12 drops", "0 of 21 steps"]
  draw(tab, [(4, 2), (3, 3), (4, 4)])
  expect stroke_path(tab) == "M160 80L120 120L160 160"
  expect tab.attribute(css(".twin"), "d") == "M160 200L120 240"
  expect gauges(tab) == ["10 of 12 drops", "3 of 21 steps"]
  expect tab.count(css(".of-drops .full")) == 10 and tab.count(css(".of-steps .full")) == 3
}

test "pointing at a dot under a slab shows where its twin would land" {
  tab = open_tab("/")
  point(tab, 2, 1)
  expect tab.attribute(css(".beam"), "d") == "M80 40L80 160"
  expect tab.attribute(css(".landing"), "transform") == "translate(0 120)"
  point(tab, 2, 5)
  expect tab.count(css(".ray")) == 0
}

test "strays are marked and counted, and go when the pen backs up" {
  tab = open_tab("/")
  hold(tab, [(0, 0), (1, 1)])
  expect tab.count(css(".stray")) == 2
  expect tab.count(css(".stray[d='M0 0L40 40'], .stray[d='M0 120L40 160']")) == 2
  expect status(tab) == "2 strays outside the figure. Drag back along your line, or undo."
  expect gauges(tab) == ["11 of 12 drops", "0 of 21 steps"]
  point(tab, 0, 0)
  expect tab.count(css(".stray")) == 0 and gauges(tab)[0] == "12 of 12 drops"
}

test "a second stroke is refused, but the first goes on from either end" {
  tab = open_tab("/")
  draw(tab, [(0, 0), (1, 0)])
  draw(tab, [(0, 6), (2, 6)])
  expect status(tab) == "One stroke only. Carry on from either end of your line."
  draw(tab, [(1, 0), (2, 0)])
  draw(tab, [(0, 0), (0, 1)])
  expect stroke_path(tab) == "M80 0L40 0L0 0L0 40"
}

test "the pen stops when it's dry" {
  tab = open_tab("/")
  draw(tab, [(0, 0), (0, 6), (3, 6), (4, 5), (4, 4), (3, 3), (0, 3)])
  expect gauges(tab) == ["0 of 12 drops", "12 of 21 steps"]
  expect status(tab) == "The pen is dry, with 9 steps still bare. Let the twins do more."
}

test "tapping the corners draws the lines between them" {
  tab = open_tab("/")
  for (x, y) in [(0, 2), (0, 0), (2, 0)] { tap(tab, x, y) }
  expect stroke_path(tab) == "M0 80L0 40L0 0L40 0L80 0"
}

test "a drag that's taken right back isn't mistaken for a tap" {
  tab = open_tab("/")
  tap(tab, 0, 2)
  draw(tab, [(0, 0), (2, 0), (0, 0)])
  expect gauges(tab)[0] == "12 of 12 drops"
}

test "Undo takes back one drag at a time, and Start over too" {
  tab = open_tab("/")
  expect tab.is_disabled("Undo") and tab.is_disabled("Start over")
  draw(tab, [(0, 1), (0, 0), (1, 0)])
  draw(tab, [(1, 0), (3, 0)])
  tab.click("Start over")
  expect gauges(tab) == ["12 of 12 drops", "0 of 21 steps"]
  tab.click("Undo")
  expect gauges(tab) == ["8 of 12 drops", "8 of 21 steps"]
  tab.click("Undo")
  expect stroke_path(tab) == "M0 40L0 0L40 0"
}

test "a solved figure can't be spoiled by another press" {
  tab = open_tab("/")
  solve_first_plate(tab)
  draw(tab, [(2, 0), (2, 1)])
  expect gauges(tab) == ["0 of 12 drops", "21 of 21 steps"]
  expect status(tab) == "The figure is whole: 21 steps from 12 drops of ink."
}

test "a second finger is ignored, and an interrupted touch keeps its line" {
  tab = open_tab("/")
  board = css("#board")
  tab.finger_down(board, 0.0, 40.0)
  tab.finger_down(board, 0.0, 120.0, finger: 2)
  tab.finger_move(board, 40.0, 120.0, finger: 2)
  tab.finger_up(finger: 2)
  tab.finger_move(board, 0.0, 0.0)
  tab.cancel_touch()
  tab.finger_down(board, 0.0, 0.0)
  tab.finger_move(board, 40.0, 0.0)
  tab.finger_up()
  expect stroke_path(tab) == "M0 40L0 0L40 0"
}

test "lifting the slabs leaves only the scrawl, and lowering them brings the figure back" {
  tab = open_tab("/")
  expect not tab.is_visible("Lift the slabs")
  solve_first_plate(tab)
  tab.click("Lift the slabs")
  expect tab.count(css(".crystal.lifted")) == 1 and tab.count(css(".scrawl")) == 1
  expect status(tab)
    == "This scrawl is all that you wrote. The other 9 steps were a trick of the light."
  expect becomes_true(5s, () => not tab.is_visible(css(".twins")))
  expect not tab.is_visible(css(".mark"))

  // The stroke's last step goes up from (0, 1) to (0, 0).
  expect (tab.attribute(css(".scrawl path:first-child"), "d") else "").ends_with(
    "Q2.1 40.0 1.1 20.0L0.0 0.0"
  )
  tab.click("Lower the slabs")
  expect becomes_true(5s, () => tab.is_visible(css(".twins")))
  expect tab.is_visible(css(".mark"))
  expect tab.count(css(".lifted, .scrawl")) == 0 and tab.count(css(".twin")) == 12
}

test "drawing again puts the slabs back and fills the pen" {
  tab = open_tab("/")
  solve_first_plate(tab)
  tab.click("Lift the slabs")
  tab.click("Draw again")
  expect tab.count(css(".lifted, .scrawl, .twin")) == 0
  expect gauges(tab) == ["12 of 12 drops", "0 of 21 steps"]
}

test "each twin has the tint of the slab that made it, wherever it lands" {
  tab = open_tab("/?plate=only-once")
  draw(tab, [(0, 1), (0, 0), (2, 2), (3, 1)])
  expect tab.attribute(css(".twin.tint-0"), "d") == "M160 0L160 40"
  expect tab.attribute(css(".twin.tint-1"), "d") == "M160 0L120 40"
  expect tab.texts(css(".slabs .tint-1 span")) == ["1 right, 1 up"]
}

test "hints pencil in an answer bit by bit, and use no ink" {
  tab = open_tab("/?plate=bare-paper")
  tab.click("Hint")
  expect tab.is_visible("An answer starts at the ringed dot.")
  expect tab.count(css(".pencil circle[cx='0'][cy='200']")) == 1
  tab.click("Hint")
  expect tab.is_visible("The dashes show 3 steps of an answer, from the ringed dot.")
  expect tab.attribute(css(".lead"), "d") == "M0 200L40 240L80 240L120 240"
  for _ in 0..2 { tab.click("Hint") }
  expect tab.is_disabled("Hint") and gauges(tab) == ["9 of 9 drops", "0 of 14 steps"]

  draw(tab, [(0, 5), (1, 6), (3, 6), (4, 5), (4, 0)])
  tab.click("Draw again")
  expect tab.count(css(".pencil")) == 0 and tab.is_enabled("Hint")
}

test "hints stay through Start over and Undo, but not through a reload" {
  hint = "The dashes show 3 steps of an answer, from the ringed dot."
  tab = open_tab("/?plate=bare-paper")
  for _ in 0..2 { tab.click("Hint") }
  draw(tab, [(0, 0), (0, 2)])
  expect gauges(tab)[0] == "7 of 9 drops" and tab.is_visible(hint)
  tab.click("Start over")
  expect gauges(tab)[0] == "9 of 9 drops" and tab.is_visible(hint)
  tab.click("Undo")
  expect gauges(tab)[0] == "7 of 9 drops" and tab.is_visible(hint)
  tab.reload()
  expect gauges(tab)[0] == "7 of 9 drops" and tab.count(css(".hint, .pencil")) == 0
}

test "a hand that slides back after the last step doesn't undo it" {
  tab = open_tab("/?plate=two-crystals")
  draw(tab, [(0, 0), (0, 2), (4, 2), (4, 6), (4, 5)])
  expect gauges(tab) == ["0 of 10 drops", "16 of 16 steps"]
}

// This event is all that Chromium sends if it next sees the mouse with its button up.
test "the pen is let go even if the page never hears the button come up" {
  tab = open_tab("/")
  hold(tab, [(0, 0), (0, 1)])
  tab.fire_event(css("#board"), "lostpointercapture")
  point(tab, 0, 5)
  expect stroke_path(tab) == "M0 0L0 40"
}

test "a press that's interrupted, in any way, draws nothing more and is one step to undo" {
  set_time_limit(2m)
  tab = open_tab("/")
  tap(tab, 0, 0)
  hold(tab, [(0, 2), (0, each(2, 3))])
  drawn = stroke_path(tab)
  tab.fire_event(css("#board"), each("pointercancel", "lostpointercapture"))
  point(tab, 0, 5)
  tab.pointer_up()
  expect stroke_path(tab) == drawn
  tab.click("Undo")
  expect stroke_path(tab) == "M0 0"
}

test "a press on the middle of the line cuts it back, even when the pen is dry" {
  tab = open_tab("/")
  draw(tab, [(0, 4), (0, 0), (3, 0), (4, 1), (4, 2), (3, 3), (1, 3)])
  expect gauges(tab)[0] == "0 of 12 drops"
  tap(tab, 0, 3)
  expect stroke_path(tab) == "M0 160L0 120"
}
