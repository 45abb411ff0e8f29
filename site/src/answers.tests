import test_tabs { BrowserTab, css, open_blank_tab, open_tab, wait }
import ./hands { draw, gauges, hold, press_all, tap }
import ./rules/solver { shortest_answer }

with test_tabs

const plate = "/?plate=two-crystals"
const all_but_one_key = "space down down right right right right down down down"

// People have answers in this form already.
const saved_text = `{"by_plate":{"two-crystals":[[0,0],[0,1],[0,2],[1,2],[2,2],[3,2],[4,2],[4,3],[4,4],[4,5],[4,6]]}}`

fn stored(tab: BrowserTab) -> Text? { tab.stored(:local, "answers") }

type Way = drag | tap | touch | key

test "an answer is saved at its last step, however that's made, and not before" {
  set_time_limit(2m)
  tab = open_tab(plate)
  press_all(tab, all_but_one_key)
  expect gauges(tab)[0] == "1 of 10 drops" and tab.stored_keys(:local) == ["stroke/two-crystals"]
  match each(Way.drag, :tap, :touch, :key) {
    :drag => hold(tab, [(4, 5), (4, 6)])
    :tap => tap(tab, 4, 6)
    :touch => tab.finger_down(css("#board"), 160.0, 240.0)
    :key => tab.press("down")
  }

  expect stored(tab) == saved_text
}

test "an answer that Undo brings back is saved again" {
  tab = open_tab(plate)
  press_all(tab, "{all_but_one_key} down r")
  tab.store(:local, "answers", none)
  tab.click("Undo")
  expect tab.is_visible("Lift the slabs") and stored(tab) == saved_text
}

test "an answer is replaced by a new one, but not by a failed try" {
  tab = open_tab(plate)
  press_all(tab, "{all_but_one_key} down r space right r")
  expect stored(tab) == saved_text
  draw(tab, [(4, 6), (4, 2), (0, 2), (0, 0)])
  expect (stored(tab) else "").starts_with(`{"by_plate":{"two-crystals":[[4,6],[4,5],`)
}

test "the cabinet keeps the same scrawl that the slabs revealed" {
  tab = open_tab(plate)
  press_all(tab, "{all_but_one_key} down enter")
  revealed = tab.attribute(css(".scrawl path:first-child"), "d") else panic("there's no scrawl")
  tab.visit("/?show=cabinet")
  expect tab.attribute(css(".scrawl path:first-child"), "d") == revealed
}

test "saved text that can't be read doesn't stop the next answer from being saved" {
  tab = open_blank_tab()
  tab.store(:local, "answers", `{"by_plate":{"strays":[[0,`)
  tab.visit(plate)
  press_all(tab, "{all_but_one_key} down")
  expect stored(tab) == saved_text
}

test "if there's no room to save an answer, the page says so, and the slabs can still be lifted" {
  tab = open_tab(plate)
  tab.set_storage_full(true)
  press_all(tab, "{all_but_one_key} down")
  expect tab.is_visible("Your changes couldn't be saved on this device.")
  tab.click("Lift the slabs")
  expect stored(tab) is none and tab.count(css(".scrawl")) == 1
}

test "an answer that there was no room for counts only once it has been saved" {
  set_time_limit(2m)
  tab = open_tab(plate)
  tab.set_storage_full(true)
  press_all(tab, "{all_but_one_key} down")
  expect tab.texts(css(".tally")) == ["0/18"]
  tab.set_storage_full(false)
  press_all(tab, "r ctrl+z")
  expect tab.texts(css(".tally")) == ["1/18"] and stored(tab) == saved_text
}

const notice = "Your changes couldn't be saved on this device."

fn solve(tab: BrowserTab, puzzle: Plate) {
  dots = shortest_answer(puzzle.puzzle()) else panic("there's no answer")
  draw(tab, dots.map(dot => (dot.x, dot.y)))
  expect tab.is_visible("Lift the slabs")
}

table Shelf | field: Str | screen: Str | onward: Str {
  cabinet   | "plate"    | "cabinet"   | "Next plate"
  quarry    | "quarry"   | "quarry"    | "Next puzzle"
}

// Four in a row, and one from further on.
fn Shelf.puzzles(self) -> List<Plate> {
  match self {
    :cabinet => plates.all[..4] + [plates.all[17]]
    :quarry => Grade.gentle.plates()[..4] + [Grade.tricky.plates()[0]]
  }
}

fn Shelf.shows_solved(self, tab: BrowserTab, puzzle: Plate) -> Bool {
  tab.count(css("a.solved[href$='{@field}={puzzle.id}'] .scrawl")) == 1
}

fn Shelf.go_on(self, tab: BrowserTab) {
  tab.click("Lift the slabs")
  tab.click(@onward)
  wait(1s)
}

// The first puzzle's save fails, and then another tab saves the last's, and this one the second's.
fn fail_once(shelf: Shelf) -> BrowserTab {
  puzzles = shelf.puzzles()
  tab = open_tab("/?{shelf.field}={puzzles[0].id}")
  tab.set_storage_full(true)
  solve(tab, puzzles[0])
  tab.click("Dismiss")
  tab.set_storage_full(false)
  solve(open_tab("/?{shelf.field}={puzzles[4].id}"), puzzles[4])
  shelf.go_on(tab)
  solve(tab, puzzles[1])
  shelf.go_on(tab)
  tab
}

test "after a failed save and another tab's answer, later answers are still saved" {
  set_time_limit(3m)
  shelf = each(Shelf.cabinet, :quarry)
  puzzles = shelf.puzzles()
  tab = fail_once(shelf)
  solve(tab, puzzles[2])
  shelf.go_on(tab)
  solve(tab, puzzles[3])
  tab.click("Draw again")
  expect not tab.is_visible(notice)
  tab.visit("/?show={shelf.screen}")
  expect puzzles[1..].all(puzzle => shelf.shows_solved(tab, puzzle))
}

test "if the room runs out again, the page says so again, and the earlier answers stay" {
  set_time_limit(3m)
  shelf = each(Shelf.cabinet, :quarry)
  puzzles = shelf.puzzles()
  tab = fail_once(shelf)
  tab.set_storage_full(true)
  solve(tab, puzzles[2])
  expect tab.is_visible(notice)
  tab.click(css("nav a[href$='{shelf.screen}']"))
  expect puzzles[1..].map(puzzle => shelf.shows_solved(tab, puzzle)) == [true, false, false, true]
}
