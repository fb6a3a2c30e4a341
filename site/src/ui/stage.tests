import test_tabs { css, open_tab }
import ../helpers { measure, open_house }

with test_tabs

test "the whole street can be brought into view, and back" {
  tab = open_tab("/")
  expect tab.overflows_horizontally(css(".scroller"))
  tab.click("Whole street")
  expect not tab.overflows_horizontally(css(".scroller"))
  tab.click("Usual size")
  expect tab.overflows_horizontally(css(".scroller")) and tab.is_visible("Whole street")
}

test "zooming in makes the picture bigger, and a handle finer" {
  tab = open_house(770)
  tab.click("Zoom in")
  tab.press_in("Right wall of house 1", "right")
  expect measure(tab) == "8.20 m"
  tab.click("Zoom out")
  tab.press_in("Right wall of house 1", "right")
  expect measure(tab) == "9.00 m" and tab.is_disabled("Zoom out")
}

test "the hint goes once something has been changed" {
  tab = open_house(770)
  expect tab.count(css(".hint")) == 1
  tab.press_in("Right wall of house 1", "right")
  expect tab.count(css(".hint")) == 0
}
