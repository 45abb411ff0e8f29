import test_tabs { becomes_true, css, open_tab }

with test_tabs

test "on a phone, all four of the desk's buttons show their words in full" {
  set_time_limit(2m)
  tab = open_tab(each("/?quarry=fiendish-50", "/?initials=AMK"))
  tab.resize(360, 740)
  expect becomes_true(60s, () => tab.is_visible("Hint"))
  expect tab.texts(css(".buttons button")) == ["Undo", "Rub out strays", "Start over", "Hint"]
  boxes = tab.bounding_boxes(css(".buttons button"))
  expect boxes.all(box => box.x >= 0.0 and box.x + box.width <= 360.0)
  expect not tab.overflows_horizontally(css("html, main, .buttons, .buttons button"))
}
