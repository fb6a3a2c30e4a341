import test_tabs { open_tab }
import ../helpers { in_browser, street_length }
import ../rules/sample
import ../rules/street { Street }

with test_tabs

test "a drag from a slider's track is one step, after another slider was used" {
  set_time_limit(120s)
  tab = open_tab("/")
  for (slider, from, to) in [("Age", 60.0, 200.0), ("Street length", 170.0, 220.0)] {
    tab.point_at(slider, from, 8.0)
    tab.pointer_down()
    tab.point_at(slider, to, 8.0)
    tab.pointer_up()
  }

  (age, length) = (in_browser(tab).age, in_browser(tab).length())
  expect age > 70 and length > 20000
  tab.click("Undo")
  expect street_length(tab) == "90.50 m" and in_browser(tab) == Street { ..sample.street(), age }
  tab.click("Undo")
  expect in_browser(tab) == sample.street() and tab.is_disabled("Undo")
}
