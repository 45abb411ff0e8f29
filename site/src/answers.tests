import random
import test_tabs { BrowserTab, becomes_true, css, open_blank_tab, open_tab, wait }
import ./hands {
  carry_on, draw, gauges, hold, press_all, solve_first_plate, stroke_path, tallies, tap, tile,
  unsaved_notice,
}
import ./rules/quarry { Grade }
import ./solutions { answer_to, answers_to, quarry_level, solve, stored_form }

with test_tabs

const plate_3 = "/?plate=two-crystals"
const all_but_one_key = "space down down right right right right down down down"
const gentle_10_corners = [(0, 0), (4, 0), (4, 6), (8, 6)]

// People have answers in this form already.
const saved_text = `{"by_plate":{"two-crystals":[[0,0],[0,1],[0,2],[1,2],[2,2],[3,2],[4,2],[4,3],[4,4],[4,5],[4,6]]}}`

fn stored(tab: BrowserTab) -> Text? { tab.stored(:local, "answers") }

type Way = drag | tap | touch | key

// The cabinet and the quarry, for the tests that are run on both.
table Shelf | field: Str | screen: Str | onward: Str   | stored_as: Str {
  cabinet   | "plate"    | "cabinet"   | "Next plate"  | "answers"
  quarry    | "quarry"   | "quarry"    | "Next puzzle" | "quarry"
}

// Four in a row, and one from further on.
fn Shelf.levels(self) -> List<Level> {
  match self {
    :cabinet => plates.all[..4] + [plates.all[17]]
    :quarry => Grade.gentle.levels()[..4] + [Grade.tricky.levels()[0]]
  }
}

fn Shelf.shows_solved(self, tab: BrowserTab, level: Level) -> Bool {
  tab.count(css("a.solved[href$='{@field}={level.id}'] .scrawl")) == 1
}

fn Shelf.go_on(self, tab: BrowserTab) {
  tab.click("Lift the slabs")
  tab.click(@onward)
  wait(1s)
}

// The first puzzle's save fails, and then another tab saves the last's, and this one the second's.
fn fail_once(shelf: Shelf) -> BrowserTab {
  levels = shelf.levels()
  tab = open_tab("/?{shelf.field}={levels[0].id}")
  tab.set_storage_full(true)
  solve(tab, levels[0])
  tab.click("Dismiss")
  tab.set_storage_full(false)
  solve(open_tab("/?{shelf.field}={levels[4].id}"), levels[4])
  shelf.go_on(tab)
  solve(tab, levels[1])
  shelf.go_on(tab)
  tab
}

fn dismiss_notice(tab: BrowserTab) {
  if tab.is_visible(unsaved_notice) { tab.click("Dismiss") }
}

// Saving an answer

test "an answer is saved at its last step, however that's made, and not before" {
  set_time_limit(2m)
  tab = open_tab(plate_3)
  press_all(tab, all_but_one_key)
  expect gauges(tab)[0] == "1 of 10 drops" and tab.stored_keys(:local) == ["stroke/two-crystals"]
  match each(Way.drag, :tap, :touch, :key) {
    :drag => hold(tab, [(4, 5), (4, 6)])
    :tap => tap(tab, 4, 6)
    :touch => tab.finger_down(css("#board"), 160.0, 240.0)
    :key => tab.press("down")
  }

  expect stored(tab) == saved_text
}

test "an answer that Undo brings back is saved again" {
  tab = open_tab(plate_3)
  press_all(tab, "{all_but_one_key} down r")
  tab.store(:local, "answers", none)
  tab.click("Undo")
  expect tab.is_visible("Lift the slabs") and stored(tab) == saved_text
}

test "an answer is replaced by a new one, but not by a failed try" {
  tab = open_tab(plate_3)
  press_all(tab, "{all_but_one_key} down r space right r")
  expect stored(tab) == saved_text
  draw(tab, [(4, 6), (4, 2), (0, 2), (0, 0)])
  expect (stored(tab) else "").starts_with(`{"by_plate":{"two-crystals":[[4,6],[4,5],`)
}

test "a plate that opens solved is in the cabinet, and opens at its title" {
  tab = open_tab("/")
  solve_first_plate(tab)
  tab.store(:local, "answers", none)
  tab.reload()
  expect tab.texts(css(".tally")) == ["1/18"] and tab.is_focused(css("h1"))
}

test "the cabinet keeps the same scrawl that the slabs revealed" {
  tab = open_tab(plate_3)
  press_all(tab, "{all_but_one_key} down enter")
  revealed = tab.attribute(css(".scrawl path:first-child"), "d") else panic("there's no scrawl")
  tab.visit("/?show=cabinet")
  expect tab.attribute(css(".scrawl path:first-child"), "d") == revealed
}

test "an answer is kept in the cabinet, and a later visit opens the first unsolved plate" {
  tab = open_tab("/?plate=two-crystals")
  draw(tab, [(0, 0), (0, 2), (4, 2), (4, 6)])
  tab.visit("/")
  solve_first_plate(tab)
  tab.visit("/")
  expect tab.texts(css("h1")) == ["Bare paper"]
  expect tab.texts(css(".tally")) == ["2/{plates.all.size}"]
  tab.click(css(".tally"))
  expect tab.texts(css("a:has(.scrawl) b")) == ["1. Seeing double", "3. Two crystals"]
  expect tab.texts(css("li small"))[..3] == ["Solved", "1 slab", "Solved"]
  tab.click(css("b", text: "3. Two crystals"))
  expect tab.texts(css(".slabs li span")) == ["4 right", "4 left"]
}

// Old, wrong and damaged answers

test "what was saved before the quarry stays, and 18 answers lead the bare address there" {
  set_time_limit(2m)
  tab = open_blank_tab()
  tab.store(:local, "answers", stored_form(answers_to(plates.all)))
  tab.store(:local, "stroke/AL", `{"dots":[[0,6],[0,5],[0,4]]}`)
  tab.visit("/")
  expect tab.address() == "/?show=quarry" and tab.texts(css(".tally")) == ["18/18"]
  expect tallies(tab) == ["0 of 50", "0 of 50", "0 of 50"]
  tab.visit("/?initials=AL")
  expect becomes_true(20s, () => stroke_path(tab) == "M0 240L0 200L0 160")
  expect tab.texts(css(".slabs li span")) == ["4 left, 2 down", "1 left, 1 down", "4 left, 4 up"]

  all_but_one = plates.all.filter(plate => plate.id != "only-once")
  tab.store(:local, "answers", stored_form(answers_to(all_but_one)))
  tab.visit("/")
  expect tab.address() == "/?plate=only-once" and tab.is_visible("Plate 5 of 18")
}

test "a plate's saved answer counts only if it solves that plate" {
  tab = open_tab("/?show=cabinet")
  right = `"bare-paper":[[4,0],[4,1],[4,2],[4,3],[4,4],[4,5],[3,6],[2,6],[1,6],[0,5]]`
  wrong = `"seeing-double":[[0,0],[1,0]],"two-crystals":[[0,0],[9000000000,4]]`
  tab.store(:local, "answers", `{"by_plate":{` + "{right},{wrong}" + `}}`)
  expect tab.texts(css(".solved b")) == ["2. Bare paper"]
}

test "a quarry answer counts only if it solves its own puzzle, and doesn't spoil the others" {
  tab = open_blank_tab()
  first = answer_to(quarry_level(:gentle, 1))
  stored = stored_form([
    ("gentle-1", first[..first.size - 1]),
    ("gentle-2", answer_to(quarry_level(:gentle, 2))),
    ("gentle-3", answer_to(quarry_level(:gentle, 2))),
    ("fiendish-9", answer_to(quarry_level(:fiendish, 9))),
  ])

  tab.store(:local, "quarry", stored)
  tab.visit("/?show=quarry")
  expect tallies(tab) == ["1 of 50", "0 of 50", "1 of 50"]
  expect tab.texts(css(".tile:has(.scrawl) b")) == ["2", "9"]
  tab.click(carry_on("Gentle"))
  expect tab.is_visible("Gentle 1 of 50") and stroke_path(tab) == ""
}

test "saved text that can't be read doesn't stop the next answer from being saved" {
  tab = open_blank_tab()
  tab.store(:local, "answers", `{"by_plate":{"strays":[[0,`)
  tab.visit(plate_3)
  press_all(tab, "{all_but_one_key} down")
  expect stored(tab) == saved_text
  expect tab.stored(:local, "answers.unread") == `{"by_plate":{"strays":[[0,`
}

test "damage to the quarry's answers leaves the cabinet's alone" {
  tab = open_blank_tab()
  tab.store(:local, "answers", stored_form(answers_to(plates.all)))
  tab.store(:local, "quarry", `{"by_plate":{"gentle-1":[[0,`)
  tab.visit("/?show=quarry")
  expect tab.texts(css(".tally")) == ["18/18"] and tab.count(css(".tile")) == 150
}

test "damage to the cabinet's answers leaves the quarry's alone" {
  set_time_limit(2m)
  tab = open_tab("/?quarry=gentle-10")
  draw(tab, gentle_10_corners)
  tab.store(:local, "answers", `{"by_plate":{"strays":[[0,`)
  tab.visit("/?show=quarry")
  expect tallies(tab)[0] == "1 of 50" and tab.texts(css(".tally")) == ["0/18"]
}

// Two tabs

test "two tabs that solve different plates keep both answers" {
  first = open_tab("/")
  second = open_tab("/?plate=two-crystals")
  solve_first_plate(first)
  draw(second, [(0, 0), (0, 2), (4, 2), (4, 6)])
  first.reload()
  expect first.texts(css(".tally")) == ["2/{plates.all.size}"]
}

test "two tabs that solve different quarry puzzles keep both answers" {
  set_time_limit(2m)
  first = open_tab("/?quarry=gentle-1")
  second = open_tab("/?quarry=tricky-2")
  (one, two) = (answer_to(quarry_level(:gentle, 1)), answer_to(quarry_level(:tricky, 2)))
  draw(first, one[..one.size - 1])
  draw(second, two)
  draw(first, one[one.size - 2..])
  second.visit("/?show=quarry")
  expect tallies(second) == ["1 of 50", "1 of 50", "0 of 50"]
}

test "a tab that saves an answer keeps another tab's, even if it hadn't heard of that" {
  set_time_limit(2m)
  tab = open_tab("/?quarry=gentle-1")
  tab.store(:local, "quarry", stored_form(answers_to([quarry_level(:gentle, 2)])), is_heard: false)
  draw(tab, answer_to(quarry_level(:gentle, 1)))
  tab.visit("/?show=quarry")
  expect tallies(tab)[0] == "2 of 50"
}

// No room to save

test "with no room for a plate's answer, the page says so, and the slabs can still be lifted" {
  tab = open_tab(plate_3)
  tab.set_storage_full(true)
  press_all(tab, "{all_but_one_key} down")
  expect tab.is_visible(unsaved_notice)
  tab.click("Lift the slabs")
  expect stored(tab) is none and tab.count(css(".scrawl")) == 1
}

test "with no room for a quarry answer, the page says so, and it isn't counted" {
  set_time_limit(2m)
  tab = open_tab("/?show=quarry")
  tab.click(carry_on("Gentle"))
  answer = answer_to(quarry_level(:gentle, 1))
  draw(tab, answer[..answer.size - 1])
  tab.set_storage_full(true)
  draw(tab, answer[answer.size - 2..])
  expect tab.is_visible(unsaved_notice)
  tab.back()
  expect tallies(tab)[0] == "0 of 50"
}

test "an answer that there was no room for counts only once it has been saved" {
  set_time_limit(2m)
  tab = open_tab(plate_3)
  tab.set_storage_full(true)
  press_all(tab, "{all_but_one_key} down")
  expect tab.texts(css(".tally")) == ["0/18"]
  tab.set_storage_full(false)
  press_all(tab, "r ctrl+z")
  expect tab.texts(css(".tally")) == ["1/18"] and stored(tab) == saved_text
}

test "an answer that there was no room for is saved along with the next one" {
  set_time_limit(2m)
  tab = open_tab("/")
  tab.set_storage_full(true)
  solve(tab, plates.all[0])
  tab.set_storage_full(false)
  Shelf.cabinet.go_on(tab)
  solve(tab, plates.all[1])
  expect tab.texts(css(".tally")) == ["2/18"]
}

test "a plate's unsaved answer is tried again with the next plate's, and not with the quarry's" {
  set_time_limit(2m)
  tab = open_tab(plate_3)
  tab.set_storage_full(true)
  draw(tab, [(0, 0), (0, 2), (4, 2), (4, 6)])
  tab.click("Dismiss")
  tab.set_storage_full(false)
  tab.click("Quarry")
  tab.click(css(tile("gentle-10")))
  wait(1s)
  draw(tab, gentle_10_corners)
  tab.click("Quarry")
  expect tallies(tab)[0] == "1 of 50" and tab.texts(css(".tally")) == ["0/18"]
  expect not (tab.stored(:local, "quarry") else panic("nothing was saved")).contains("two-crystals")

  tab.click(css(".tally"))
  tab.click(css("b", text: "1. Seeing double"))
  wait(1s)
  solve_first_plate(tab)
  expect tab.texts(css(".tally")) == ["2/18"]
}

test "an answer that there was no room for never replaces a later one" {
  set_time_limit(2m)
  tab = open_tab(plate_3)
  tab.set_storage_full(true)
  draw(tab, [(4, 6), (4, 2), (0, 2), (0, 0)])
  tab.set_storage_full(false)
  press_all(tab, "r {all_but_one_key} down")
  expect stored(tab) == saved_text
}

test "after a failed save and another tab's answer, later answers are still saved" {
  set_time_limit(3m)
  shelf = each(Shelf.cabinet, :quarry)
  levels = shelf.levels()
  tab = fail_once(shelf)
  solve(tab, levels[2])
  shelf.go_on(tab)
  solve(tab, levels[3])
  tab.click("Draw again")
  expect not tab.is_visible(unsaved_notice)
  tab.visit("/?show={shelf.screen}")
  expect levels[1..].all(level => shelf.shows_solved(tab, level))
}

test "if the room runs out again, the page says so again, and the earlier answers stay" {
  set_time_limit(3m)
  shelf = each(Shelf.cabinet, :quarry)
  levels = shelf.levels()
  tab = fail_once(shelf)
  tab.set_storage_full(true)
  solve(tab, levels[2])
  expect tab.is_visible(unsaved_notice)
  tab.click(css("nav a[href$='{shelf.screen}']"))
  expect levels[1..].map(level => shelf.shows_solved(tab, level)) == [true, false, false, true]
}

test "whatever came before, an answer is saved or the page says that it wasn't, and none is lost" {
  set_time_limit(5m)
  shelf = each(Shelf.cabinet, :quarry)
  levels = shelf.levels()
  var rng = random.new(Int(shelf))
  tabs = [open_tab("/?show={shelf.screen}"), open_tab("/?show={shelf.screen}")]
  var counted = List.filled(levels.size, false)
  for _ in 0..14 {
    (tab, i, is_full) = (tabs[rng.below(2)], rng.below(levels.size), rng.below(2) == 0)
    tab.set_storage_full(is_full)
    tab.click(css("li a[href$='={levels[i].id}']"))
    wait(1s)
    tab.press("r")

    // From either end, so that a new answer may differ from the saved one.
    var dots = answer_to(levels[i])
    if rng.below(2) == 0 { dots.reverse() }
    draw(tab, dots[..dots.size - 1])
    dismiss_notice(tab)
    draw(tab, dots[dots.size - 2..])
    is_stored = (tab.stored(:local, shelf.stored_as) else "").contains(
      "\"{levels[i].id}\":{json.encode(dots)}"
    )
    expect if is_full {
      is_stored or tab.is_visible(unsaved_notice)
    } else {
      is_stored and not tab.is_visible(unsaved_notice)
    }

    tab.click(css("nav a[href$='{shelf.screen}']"))
    shown = levels.map(level => shelf.shows_solved(tab, level))
    expect if is_full { shown == counted } else { shown[i] }
    expect every other in 0..levels.size { shown[other] or not counted[other] }
    counted = shown
    tab.set_storage_full(false)
  }
}

test "there's one notice, whatever couldn't be saved, and it stays until it's dismissed" {
  set_time_limit(2m)
  tab = open_tab(plate_3)
  tab.set_storage_full(true)
  tab.click("Turn the sound off")
  wait(1m)
  expect tab.is_visible(unsaved_notice)
  press_all(tab, "{all_but_one_key} down")
  expect tab.screen().split_text(unsaved_notice).list().size == 2
  tab.click("Dismiss")
  expect not tab.is_visible(unsaved_notice)
}
