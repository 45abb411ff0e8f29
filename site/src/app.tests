import test_tabs { css, open_blank_tab, open_tab, role, wait }
import ./eyes { ink_on_board, target_in }
import ./hands { gauges, solve_first_plate }
import ./rules/plates
import ./solutions { solve }

with test_tabs

test "the next plate starts blank, with its own ink and slab" {
  tab = open_tab("/")
  solve_first_plate(tab)
  expect tab.texts(css("h1")) == ["Seeing double"]
  tab.click("Lift the slabs")
  tab.click("Next plate")
  expect tab.texts(css("h1")) == ["Bare paper"] and tab.is_visible("Plate 2 of {plates.all.size}")
  expect gauges(tab) == ["9 of 9 drops", "0 of 14 steps"] and tab.is_disabled("Undo")
  expect tab.texts(css(".slabs li span")) == ["4 left"]
}

test "an address with no plate says so, and shows the cabinet" {
  tab = open_tab("/?plate=quartz")
  expect tab.texts(role(:alert)) == ["There's no such plate, so here are all of them."]
  expect tab.texts(css("h1")) == ["The cabinet"]
}

test "the whole game can be played through" {
  set_time_limit(5m)
  tab = open_tab("/")
  for i, plate in plates.all {
    expect tab.texts(css("h1")) == [plate.title]
    solve(tab, plate)
    expect ink_on_board(tab) == target_in(tab, "#board")
    tab.click("Lift the slabs")
    tab.click(if i < 17 { "Next plate" } else { "See your scrawls" })
    wait(1s)  // Or the next plate's link, in the same place, would get half of a double click.
  }

  expect tab.count(css(".scrawl")) == 18 and tab.texts(css(".tally")) == ["18/18"]
  expect tab.is_visible("Every plate is solved, and not one of them says what it seems to.")
  tab.visit("/")
  expect tab.address() == "/?show=quarry"
}

test "each screen fits a small phone, and opens at its top" {
  set_time_limit(2m)
  tab = open_blank_tab()
  tab.resize(320, 600)
  for address in [
    "/", "/?plate=bragg", "/?show=cabinet", "/?show=initials", "/?show=quarry", "/?quarry=easy-1",
    "/?quarry=fiendish-49",
  ] {
    tab.visit(address)
    expect not tab.overflows_horizontally(css("html, header, main"))
    expect tab.bounding_box(css("header")).y == 0.0
  }
}

test "random use doesn't break the page" {
  set_time_limit(3m)
  open_tab("/").run_random_steps(80)
}

test "Back returns to the plate that a visit began with, once that's solved" {
  tab = open_tab("/")
  solve_first_plate(tab)
  tab.click("Lift the slabs")
  tab.click("Next plate")
  tab.back()
  expect tab.texts(css("h1")) == ["Seeing double"]
}

test "a reload shows the same screen, whatever has been solved meanwhile" {
  set_time_limit(2m)
  tab = open_tab(
    each("/", "/?from=friend", "/?show=quartz", "/?plate=seeing-double", "/?show=cabinet")
  )
  title = tab.texts(css("h1"))
  solve_first_plate(open_tab("/"))
  tab.reload()
  expect title.size == 1 and tab.texts(css("h1")) == title
}

test "the header's words can be read at any width, and lead to the quarry" {
  set_time_limit(2m)
  tab = open_tab("/")
  for width in [1280, 930, 929, 610, 600, 360] {
    tab.resize(width, 740)
    expect tab.texts(css("nav span"))
      == ["Cabinet", "0/18", "Quarry", "Cut your own", "How to play"]
    words = tab.bounding_boxes(css("nav span"))
    expect words.all(box => box.width > 20.0 and box.height >= 13.0 and box.y == words[0].y)
    expect not tab.overflows_horizontally(css("html, header, nav, nav > *"))
  }

  tab.click("Quarry")
  expect tab.address() == "/?show=quarry" and tab.texts(css("h1")) == ["The quarry"]
}
