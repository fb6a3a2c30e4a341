import test_tabs { css, open_tab }
import ../helpers { enter, in_browser, open_street, plain_house }

with test_tabs

test "an edit that changes nothing is no step to undo, and doesn't cost Redo its step" {
  set_time_limit(120s)
  (tab, wall) = (open_tab("/"), "Right wall of house 1")
  tab.resize(1280, 830)
  tab.type("Width", "2000")
  tab.click("Undo")
  expect tab.is_disabled("Undo") and tab.is_enabled("Redo")
  start = tab.bounding_box(wall)
  tab.point_at(wall, 10.0, 100.0)
  tab.pointer_down()
  for (distance, width) in [(40.0, "1020"), (0.0, "820")] {
    tab.point_at(css("body"), start.x + 10.0 + distance, start.y + 100.0)
    expect tab.attribute(wall, "aria-valuenow") == width
  }

  tab.pointer_up()
  expect tab.is_disabled("Undo") and tab.is_enabled("Redo")
  tab.click("Export")
  enter(tab, "Height in cm", "60")
  tab.click("Close")
  expect tab.is_disabled("Undo") and tab.is_enabled("Redo")
  tab.click("Light: Night")
  expect tab.is_enabled("Undo") and tab.is_disabled("Redo")
}

test "Undo keeps the 200 steps that the question promises" {
  set_time_limit(300s)
  tab = open_street(Street { houses: [plain_house(1, 400)] })
  for _ in 0..201 { tab.press_in("Width", "right") }
  for _ in 0..200 { tab.press("ctrl+z") }
  expect in_browser(tab).length() == 410 and tab.is_disabled("Undo")
}
