import random
import test_tabs { BrowserTab, css, open_blank_tab, open_tab, wait }
import ./hands { draw, gauges, hold, press_all, solve_first_plate, tap, wait_for_slabs }
import ./rules/quarry { Grade }
import ./solutions { answer_to, solve }

with test_tabs

const plate = "/?plate=two-crystals"
const all_but_one_key = "space down down right right right right down down down"

// People have answers in this form already.
const saved_text = `{"by_plate":{"two-crystals":[[0,0],[0,1],[0,2],[1,2],[2,2],[3,2],[4,2],[4,3],[4,4],[4,5],[4,6]]}}`

fn stored(tab: BrowserTab) -> Text? { tab.stored(:local, "answers") }

type Way = drag | tap | touch | key

test "an answer is saved at its last step, however that's made, and not before" {
  set_time_limit(2m)
  tab = open_tab(plate)
  press_all(tab, all_but_one_key)
  expect gauges(tab)[0] == "1 of 10 drops" and tab.stored_keys(:local) == ["stroke/two-crystals"]
  match each(Way.drag, :tap, :touch, :key) {
    :drag => hold(tab, [(4, 5), (4, 6)])
    :tap => tap(tab, 4, 6)
    :touch => tab.finger_down(css("#board"), 160.0, 240.0)
    :key => tab.press("down")
  }

  expect stored(tab) == saved_text
}

test "an answer that Undo brings back is saved again" {
  tab = open_tab(plate)
  press_all(tab, "{all_but_one_key} down r")
  tab.store(:local, "answers", none)
  tab.click("Undo")
  expect tab.is_visible("Lift the slabs") and stored(tab) == saved_text
}

test "an answer is replaced by a new one, but not by a failed try" {
  tab = open_tab(plate)
  press_all(tab, "{all_but_one_key} down r space right r")
  expect stored(tab) == saved_text
  draw(tab, [(4, 6), (4, 2), (0, 2), (0, 0)])
  expect (stored(tab) else "").starts_with(`{"by_plate":{"two-crystals":[[4,6],[4,5],`)
}

test "the cabinet keeps the same scrawl that the slabs revealed" {
  tab = open_tab(plate)
  press_all(tab, "{all_but_one_key} down enter")
  revealed = tab.attribute(css(".scrawl path:first-child"), "d") else panic("there's no scrawl")
  tab.visit("/?show=cabinet")
  expect tab.attribute(css(".scrawl path:first-child"), "d") == revealed
}

test "saved text that can't be read doesn't stop the next answer from being saved" {
  tab = open_blank_tab()
  tab.store(:local, "answers", `{"by_plate":{"strays":[[0,`)
  tab.visit(plate)
  press_all(tab, "{all_but_one_key} down")
  expect stored(tab) == saved_text
  expect tab.stored(:local, "answers.unread") == `{"by_plate":{"strays":[[0,`
}

test "if there's no room to save an answer, the page says so, and the slabs can still be lifted" {
  tab = open_tab(plate)
  tab.set_storage_full(true)
  press_all(tab, "{all_but_one_key} down")
  expect tab.is_visible("Your changes couldn't be saved on this device.")
  tab.click("Lift the slabs")
  expect stored(tab) is none and tab.count(css(".scrawl")) == 1
}

test "an answer that there was no room for counts only once it has been saved" {
  set_time_limit(2m)
  tab = open_tab(plate)
  tab.set_storage_full(true)
  press_all(tab, "{all_but_one_key} down")
  expect tab.texts(css(".tally")) == ["0/18"]
  tab.set_storage_full(false)
  press_all(tab, "r ctrl+z")
  expect tab.texts(css(".tally")) == ["1/18"] and stored(tab) == saved_text
}

const warning = "Your changes couldn't be saved on this device."

table Shelf | field: Str | screen: Str | onward: Str   | stored_as: Str {
  cabinet   | "plate"    | "cabinet"   | "Next plate"  | "answers"
  quarry    | "quarry"   | "quarry"    | "Next puzzle" | "quarry"
}

// Four in a row, and one from further on.
fn Shelf.levels(self) -> List<Level> {
  match self {
    :cabinet => plates.all[..4] + [plates.all[17]]
    :quarry => Grade.gentle.levels()[..4] + [Grade.tricky.levels()[0]]
  }
}

fn Shelf.shows_solved(self, tab: BrowserTab, level: Level) -> Bool {
  tab.count(css("a.solved[href$='{@field}={level.id}'] .scrawl")) == 1
}

fn Shelf.go_on(self, tab: BrowserTab) {
  tab.click("Lift the slabs")
  tab.click(@onward)
  wait(1s)
}

// The first puzzle's save fails, and then another tab saves the last's, and this one the second's.
fn fail_once(shelf: Shelf) -> BrowserTab {
  levels = shelf.levels()
  tab = open_tab("/?{shelf.field}={levels[0].id}")
  tab.set_storage_full(true)
  solve(tab, levels[0])
  tab.click("Dismiss")
  tab.set_storage_full(false)
  solve(open_tab("/?{shelf.field}={levels[4].id}"), levels[4])
  shelf.go_on(tab)
  solve(tab, levels[1])
  shelf.go_on(tab)
  tab
}

test "after a failed save and another tab's answer, later answers are still saved" {
  set_time_limit(3m)
  shelf = each(Shelf.cabinet, :quarry)
  levels = shelf.levels()
  tab = fail_once(shelf)
  solve(tab, levels[2])
  shelf.go_on(tab)
  solve(tab, levels[3])
  tab.click("Draw again")
  expect not tab.is_visible(warning)
  tab.visit("/?show={shelf.screen}")
  expect levels[1..].all(level => shelf.shows_solved(tab, level))
}

test "if the room runs out again, the page says so again, and the earlier answers stay" {
  set_time_limit(3m)
  shelf = each(Shelf.cabinet, :quarry)
  levels = shelf.levels()
  tab = fail_once(shelf)
  tab.set_storage_full(true)
  solve(tab, levels[2])
  expect tab.is_visible(warning)
  tab.click(css("nav a[href$='{shelf.screen}']"))
  expect levels[1..].map(level => shelf.shows_solved(tab, level)) == [true, false, false, true]
}

fn dismiss_notice(tab: BrowserTab) {
  if tab.is_visible(warning) { tab.click("Dismiss") }
}

test "whatever came before, an answer is saved or the page says that it wasn't, and none is lost" {
  set_time_limit(5m)
  shelf = each(Shelf.cabinet, :quarry)
  levels = shelf.levels()
  var rng = random.new(Int(shelf))
  tabs = [open_tab("/?show={shelf.screen}"), open_tab("/?show={shelf.screen}")]
  var counted = List.filled(levels.size, false)
  for _ in 0..14 {
    (tab, i, is_full) = (tabs[rng.below(2)], rng.below(levels.size), rng.below(2) == 0)
    tab.set_storage_full(is_full)
    tab.click(css("li a[href$='={levels[i].id}']"))
    wait(1s)
    tab.press("r")

    // From either end, so that a new answer may differ from the saved one.
    var dots = answer_to(levels[i])
    if rng.below(2) == 0 { dots.reverse() }
    draw(tab, dots[..dots.size - 1])
    dismiss_notice(tab)
    draw(tab, dots[dots.size - 2..])
    is_stored = (tab.stored(:local, shelf.stored_as) else "").contains(
      "\"{levels[i].id}\":{json.encode(dots)}"
    )
    expect if is_full {
      is_stored or tab.is_visible(warning)
    } else {
      is_stored and not tab.is_visible(warning)
    }

    tab.click(css("nav a[href$='{shelf.screen}']"))
    shown = levels.map(level => shelf.shows_solved(tab, level))
    expect if is_full { shown == counted } else { shown[i] }
    expect every other in 0..levels.size { shown[other] or not counted[other] }
    counted = shown
    tab.set_storage_full(false)
  }
}

test "an answer that there was no room for is saved along with the next one" {
  set_time_limit(2m)
  tab = open_tab("/")
  tab.set_storage_full(true)
  solve(tab, plates.all[0])
  tab.set_storage_full(false)
  Shelf.cabinet.go_on(tab)
  solve(tab, plates.all[1])
  expect tab.texts(css(".tally")) == ["2/18"]
}

test "a puzzle of your own says again that there's no room when it's solved, but not at each step" {
  set_time_limit(2m)
  tab = open_tab("/?initials=AL")
  wait_for_slabs(tab)
  tab.set_storage_full(true)
  draw(tab, [(1, 1), (2, 0)])
  tab.click("Dismiss")
  draw(tab, [(2, 0), (4, 2), (4, 8)])
  expect not tab.is_visible(warning)
  draw(tab, [(4, 8), (8, 8)])
  expect tab.is_visible("Lift the slabs") and tab.is_visible(warning)
}

test "there's one notice, whatever couldn't be saved, and it stays until it's dismissed" {
  set_time_limit(2m)
  tab = open_tab(plate)
  tab.set_storage_full(true)
  tab.click("Turn the sound off")
  wait(1m)
  expect tab.is_visible(warning)
  press_all(tab, "{all_but_one_key} down")
  expect tab.screen().split_text(warning).list().size == 2
  tab.click("Dismiss")
  expect not tab.is_visible(warning)
}

test "an answer that there was no room for never replaces a later one" {
  set_time_limit(2m)
  tab = open_tab(plate)
  tab.set_storage_full(true)
  draw(tab, [(4, 6), (4, 2), (0, 2), (0, 0)])
  tab.set_storage_full(false)
  press_all(tab, "r {all_but_one_key} down")
  expect stored(tab) == saved_text
}

const gentle_10 = [(0, 0), (4, 0), (4, 6), (8, 6)]

test "a plate's unsaved answer is tried again with the next plate's, and not with the quarry's" {
  set_time_limit(2m)
  tab = open_tab(plate)
  tab.set_storage_full(true)
  draw(tab, [(0, 0), (0, 2), (4, 2), (4, 6)])
  tab.click("Dismiss")
  tab.set_storage_full(false)
  tab.click("Quarry")
  tab.click(css(".tile[href$='gentle-10']"))
  wait(1s)
  draw(tab, gentle_10)
  tab.click("Quarry")
  expect tab.texts(css(".count"))[0] == "1 of 50" and tab.texts(css(".tally")) == ["0/18"]
  expect not (tab.stored(:local, "quarry") else panic("nothing was saved")).contains("two-crystals")

  tab.click(css(".tally"))
  tab.click(css("b", text: "1. Seeing double"))
  wait(1s)
  solve_first_plate(tab)
  expect tab.texts(css(".tally")) == ["2/18"]
}

test "damage to the cabinet's answers leaves the quarry's alone" {
  set_time_limit(2m)
  tab = open_tab("/?quarry=gentle-10")
  draw(tab, gentle_10)
  tab.store(:local, "answers", `{"by_plate":{"strays":[[0,`)
  tab.visit("/?show=quarry")
  expect tab.texts(css(".count"))[0] == "1 of 50" and tab.texts(css(".tally")) == ["0/18"]
}
