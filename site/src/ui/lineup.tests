import test_tabs { BrowserTab, css }
import ../helpers { drawn, measure, open_house, open_street, plain_house, widths }
import ../rules/street { Street }

with test_tabs

fn open_three_houses() -> BrowserTab {
  open_street(Street { houses: [plain_house(5, 500), plain_house(6, 600), plain_house(7, 700)] })
}

test "a new house or a copy goes to the right of the selected one, and is selected" {
  tab = open_three_houses()
  tab.click("Go to house 2")
  tab.click("Duplicate")
  expect widths(tab) == "500 600 600 700" and tab.is_visible("House 3")
  tab.click("Add a house")
  expect widths(tab).starts_with("500 600 600 ") and widths(tab).ends_with(" 700")
  expect drawn(tab, "houses > g") == 5 and tab.is_visible("House 4")
  tab.click("Undo")
  expect widths(tab) == "500 600 600 700" and measure(tab) == "5.00 m"
}

test "removing a house selects its neighbor, and the last one stays" {
  tab = open_three_houses()
  tab.click("Go to house 3")
  tab.click("Remove")
  expect widths(tab) == "500 600" and measure(tab) == "6.00 m"
  tab.click("Remove")
  expect widths(tab) == "500" and tab.is_disabled("Remove")
}

test "a full street says so" {
  tab = open_street(Street { houses: List.filled_by(19, at => plain_house(at, 400)) })
  tab.click("Duplicate")
  expect tab.is_disabled("Add a house") and tab.is_disabled("Duplicate")
  expect tab.is_visible("A street has at most 20 houses.")
}

test "dragging a chip moves its house" {
  tab = open_three_houses()
  tab.drag("Go to house 1", "Go to house 3")
  expect widths(tab) == "600 700 500" and measure(tab) == "5.00 m"
}

test "a new street keeps the dials, and can be undone" {
  tab = open_house(770)
  tab.click("New street")
  tab.click("Replace")
  expect drawn(tab, "houses > g") == 8 and tab.is_visible("Strangers")
  tab.click("Undo")
  expect widths(tab) == "770"
}
