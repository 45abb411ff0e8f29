import test_tabs { css, open_tab }

with test_tabs

test "the first plate shows a B under one slab" {
  tab = open_tab("/")
  expect tab.texts(css("h1")) == ["Seeing double"]
  expect tab.name_of(css("#board")) == "A dotted page, with the monogram B"
  expect tab.count(css(".crystal")) == 1
  expect tab.texts(css(".slabs li")) == ["3 down"]
}

test "each dot under the slab has an arrow that points the way of its twin" {
  tab = open_tab("/")
  expect tab.count(css(".grain")) == 26
  expect tab.count(css(".grain[transform$='rotate(90)']")) == 26
}
