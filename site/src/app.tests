import test_tabs { css, open_tab }

test "the page draws a street, with a door for each balcony" with test_tabs {
  tab = open_tab("/")
  expect tab.count(css(".house")) == 5
  expect tab.count(css(".front-door")) == 5 and tab.count(css(".cornice")) == 5
  expect tab.count(css(".balcony")) > 0
  expect tab.count(css(".shop")) > 0 and tab.count(css(".shop text")) == tab.count(css(".shop"))
  expect tab.count(css(".balcony")) == tab.count(css(".balcony-door"))
}
