import test_tabs { becomes_true, css, open_blank_tab, open_tab, role, wait }
import ./eyes { ink_on_board, target_in }
import ./hands { draw, gauges, solve_first_plate, stroke_path }
import ./rules/plates
import ./solutions { answers_to, solve, stored_form }

with test_tabs

test "the first plate shows a B under one slab" {
  tab = open_tab("/")
  expect tab.texts(css("h1")) == ["Seeing double"]
  expect tab.name_of(css("#board")) == "A dotted page, with the monogram B"
  expect tab.count(css(".crystal")) == 1
  expect tab.texts(css(".slabs li span")) == ["3 down"]
}

test "each dot under the slab has an arrow that points the way of its twin" {
  tab = open_tab("/")
  expect tab.count(css(".grain")) == 26
  expect tab.count(css(".grain[transform$='rotate(90)']")) == 26
}

test "the next plate starts blank, with its own ink and slab" {
  tab = open_tab("/")
  solve_first_plate(tab)
  expect tab.texts(css("h1")) == ["Seeing double"]
  tab.click("Lift the slabs")
  tab.click("Next plate")
  expect tab.texts(css("h1")) == ["Bare paper"] and tab.is_visible("Plate 2 of {plates.all.size}")
  expect gauges(tab) == ["9 of 9 drops", "0 of 14 steps"] and tab.is_disabled("Undo")
  expect tab.texts(css(".slabs li span")) == ["4 left"]
}

test "an answer is kept in the cabinet, and a later visit opens the first unsolved plate" {
  tab = open_tab("/?plate=two-crystals")
  draw(tab, [(0, 0), (0, 2), (4, 2), (4, 6)])
  tab.visit("/")
  solve_first_plate(tab)
  tab.visit("/")
  expect tab.texts(css("h1")) == ["Bare paper"]
  expect tab.texts(css(".tally")) == ["2/{plates.all.size}"]
  tab.click(css(".tally"))
  expect tab.texts(css("a:has(.scrawl) b")) == ["1. Seeing double", "3. Two crystals"]
  expect tab.texts(css("li small"))[..3] == ["Solved", "1 slab", "Solved"]
  tab.click(css("b", text: "3. Two crystals"))
  expect tab.texts(css(".slabs li span")) == ["4 right", "4 left"]
}

test "two tabs that are open together keep both of their answers" {
  first = open_tab("/")
  second = open_tab("/?plate=two-crystals")
  solve_first_plate(first)
  draw(second, [(0, 0), (0, 2), (4, 2), (4, 6)])
  first.reload()
  expect first.texts(css(".tally")) == ["2/{plates.all.size}"]
}

test "a saved stroke counts only if it solves its plate" {
  tab = open_tab("/?show=cabinet")
  right = `"bare-paper":[[4,0],[4,1],[4,2],[4,3],[4,4],[4,5],[3,6],[2,6],[1,6],[0,5]]`
  wrong = `"seeing-double":[[0,0],[1,0]],"two-crystals":[[0,0],[9000000000,4]]`
  tab.store(:local, "answers", `{"by_plate":{` + "{right},{wrong}" + `}}`)
  expect tab.texts(css(".solved b")) == ["2. Bare paper"]
}

test "an address with no plate says so, and shows the cabinet" {
  tab = open_tab("/?plate=quartz")
  expect tab.texts(role(:alert)) == ["There's no such plate, so here are all of them."]
  expect tab.texts(css("h1")) == ["The cabinet"]
}

test "the whole game can be played through" {
  set_time_limit(5m)
  tab = open_tab("/")
  for i, plate in plates.all {
    expect tab.texts(css("h1")) == [plate.title]
    solve(tab, plate)
    expect ink_on_board(tab) == target_in(tab, "#board")
    tab.click("Lift the slabs")
    tab.click(if i < 17 { "Next plate" } else { "See your scrawls" })
    wait(1s)  // Or the next plate's link, in the same place, would get half of a double click.
  }

  expect tab.count(css(".scrawl")) == 18 and tab.texts(css(".tally")) == ["18/18"]
  expect tab.is_visible("Every plate is solved, and not one of them says what it seems to.")
  tab.visit("/")
  expect tab.address() == "/?show=quarry"
}

test "each screen fits a small phone, and opens at its top" {
  set_time_limit(2m)
  tab = open_blank_tab()
  tab.resize(320, 600)
  for address in [
    "/", "/?plate=bragg", "/?show=cabinet", "/?show=initials", "/?show=quarry", "/?quarry=easy-1",
    "/?quarry=fiendish-49",
  ] {
    tab.visit(address)
    expect not tab.overflows_horizontally(css("html, header, main"))
    expect tab.bounding_box(css("header")).y == 0.0
  }
}

test "random use doesn't break the page" {
  set_time_limit(3m)
  open_tab("/").run_random_steps(80)
}

test "Back returns to the plate that a visit began with, once that's solved" {
  tab = open_tab("/")
  solve_first_plate(tab)
  tab.click("Lift the slabs")
  tab.click("Next plate")
  tab.back()
  expect tab.texts(css("h1")) == ["Seeing double"]
}

test "a reload shows the same screen, whatever has been solved meanwhile" {
  set_time_limit(2m)
  tab = open_tab(
    each("/", "/?from=friend", "/?show=quartz", "/?plate=seeing-double", "/?show=cabinet")
  )
  title = tab.texts(css("h1"))
  solve_first_plate(open_tab("/"))
  tab.reload()
  expect title.size == 1 and tab.texts(css("h1")) == title
}

test "the header's words can be read at any width, and lead to the quarry" {
  set_time_limit(2m)
  tab = open_tab("/")
  for width in [1280, 930, 929, 610, 600, 360] {
    tab.resize(width, 740)
    expect tab.texts(css("nav span"))
      == ["Cabinet", "0/18", "Quarry", "Cut your own", "How to play"]
    words = tab.bounding_boxes(css("nav span"))
    expect words.all(box => box.width > 20.0 and box.height >= 13.0 and box.y == words[0].y)
    expect not tab.overflows_horizontally(css("html, header, nav, nav > *"))
  }

  tab.click("Quarry")
  expect tab.address() == "/?show=quarry" and tab.texts(css("h1")) == ["The quarry"]
}

test "what was saved before the quarry stays, and 18 answers lead the bare address there" {
  set_time_limit(2m)
  tab = open_blank_tab()
  tab.store(:local, "answers", stored_form(answers_to(plates.all)))
  tab.store(:local, "stroke/AL", `{"dots":[[0,6],[0,5],[0,4]]}`)
  tab.visit("/")
  expect tab.address() == "/?show=quarry" and tab.texts(css(".tally")) == ["18/18"]
  expect tab.texts(css(".count")) == ["0 of 50", "0 of 50", "0 of 50"]
  tab.visit("/?initials=AL")
  expect becomes_true(20s, () => stroke_path(tab) == "M0 240L0 200L0 160")
  expect tab.texts(css(".slabs li span")) == ["4 left, 2 down", "1 left, 1 down", "4 left, 4 up"]

  all_but_one = plates.all.filter(plate => plate.id != "only-once")
  tab.store(:local, "answers", stored_form(answers_to(all_but_one)))
  tab.visit("/")
  expect tab.address() == "/?plate=only-once" and tab.is_visible("Plate 5 of 18")
}

test "damage to the quarry's answers leaves the cabinet's alone" {
  tab = open_blank_tab()
  tab.store(:local, "answers", stored_form(answers_to(plates.all)))
  tab.store(:local, "quarry", `{"by_plate":{"gentle-1":[[0,`)
  tab.visit("/?show=quarry")
  expect tab.texts(css(".tally")) == ["18/18"] and tab.count(css(".tile")) == 150
}
