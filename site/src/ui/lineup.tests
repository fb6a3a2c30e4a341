import test_tabs { BrowserTab, css, open_tab }
import ../helpers {
  drawn, in_browser, measure, open_house, open_street, plain_house, street_length, widths,
}
import ../rules/street { Street }

with test_tabs

fn open_three_houses() -> BrowserTab {
  open_street(Street { houses: [plain_house(5, 500), plain_house(6, 600), plain_house(7, 700)] })
}

test "a new house or a copy goes to the right of the selected one, and is selected" {
  tab = open_three_houses()
  tab.click("Go to house 2")
  tab.click("Duplicate")
  expect widths(tab) == "500 600 600 700" and tab.is_visible("House 3")
  tab.click("Add a house")
  expect widths(tab).starts_with("500 600 600 ") and widths(tab).ends_with(" 700")
  expect drawn(tab, "houses > g") == 5 and tab.is_visible("House 4")
  tab.click("Undo")
  expect widths(tab) == "500 600 600 700" and measure(tab) == "5.00 m"
}

test "a copy has its house's width, alley, rules and parts, but no habits that were set by hand" {
  set_time_limit(120s)
  tab = open_tab("/")
  tab.click("Households")
  tab.click("Shutters")
  original = in_browser(tab).houses[1]
  tab.click("Duplicate")
  expect street_length(tab) == "107.70 m" and tab.is_visible("House 3")
  houses = in_browser(tab).houses
  expect houses[1] == original and original.choices.size == 1
  expect houses[2] == House { ..original, id: houses[2].id, luck: houses[2].luck, choices: [] }
}

test "removing a house selects its neighbor, and the last one stays" {
  tab = open_three_houses()
  tab.click("Go to house 3")
  tab.click("Remove")
  expect widths(tab) == "500 600" and measure(tab) == "6.00 m"
  tab.click("Remove")
  expect widths(tab) == "500" and tab.is_disabled("Remove")
}

test "the last house's alley isn't counted or offered, until a house is put after it" {
  set_time_limit(120s)
  tab = open_tab("/")
  expect tab.is_visible("Alley on the right")
  tab.click("Go to house 8")
  for _ in 0..2 { tab.click("Remove") }
  expect street_length(tab) == "65.90 m" and not tab.is_visible("Alley on the right")
  tab.click("Duplicate")
  expect street_length(tab) == "76.10 m"
}

test "a full street says so" {
  tab = open_street(Street { houses: List.filled_by(19, at => plain_house(at, 400)) })
  tab.click("Duplicate")
  expect tab.is_disabled("Add a house") and tab.is_disabled("Duplicate")
  expect tab.is_visible("A street has at most 20 houses.")
}

test "dragging a chip moves its house" {
  tab = open_three_houses()
  tab.drag("Go to house 1", "Go to house 3")
  expect widths(tab) == "600 700 500" and measure(tab) == "5.00 m"
}

test "a new street keeps the dials, and can be undone" {
  tab = open_house(770)
  tab.click("New street")
  tab.click("Replace")
  expect drawn(tab, "houses > g") == 8 and tab.is_visible("Strangers")
  tab.click("Undo")
  expect widths(tab) == "770"
}
