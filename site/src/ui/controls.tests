import test_tabs { BrowserTab, css, open_tab }
import ../helpers { hold_key, in_browser, measure, open_on_phone, street_length }
import ../rules/sample
import ../rules/street { Street }

with test_tabs

test "a drag from a slider's track is one step, after another slider was used" {
  set_time_limit(120s)
  tab = open_tab("/")
  for (slider, from, to) in [("Age", 60.0, 200.0), ("Street length", 170.0, 220.0)] {
    tab.point_at(slider, from, 8.0)
    tab.pointer_down()
    tab.point_at(slider, to, 8.0)
    tab.pointer_up()
  }

  (age, length) = (in_browser(tab).age, in_browser(tab).length())
  expect age > 70 and length > 20000
  tab.click("Undo")
  expect street_length(tab) == "90.50 m" and in_browser(tab) == Street { ..sample.street(), age }
  tab.click("Undo")
  expect in_browser(tab) == sample.street() and tab.is_disabled("Undo")
}

test "a swipe from a slider scrolls the page and changes nothing, and a tap there is one step" {
  set_time_limit(120s)
  tab = open_on_phone(sample.street())
  tab.scroll_by("Age", 0.0, 2000.0)
  top = tab.bounding_box(css("h1")).y
  tab.finger_down("Street length", 320.0, 8.0)
  tab.finger_move("Street length", 320.0, 158.0)
  tab.finger_up()
  expect tab.bounding_box(css("h1")).y > top + 100.0
  expect street_length(tab) == "90.50 m" and tab.value("Street length") == "9050"
  expect tab.is_disabled("Undo")
  tab.reload()
  expect street_length(tab) == "90.50 m"
  for is_undone in [true, false] {
    tab.finger_down("Street length", 320.0, 8.0)
    tab.finger_up()
    expect in_browser(tab).length() > 22000
    if is_undone {
      tab.click("Undo")
      expect street_length(tab) == "90.50 m" and tab.is_disabled("Undo")
    }
  }

  tapped = street_length(tab)
  tab.reload()
  expect street_length(tab) == tapped
}

fn slide_width(tab: BrowserTab) {
  tab.finger_down("Width", 135.0, 8.0)
  tab.finger_move("Width", 285.0, 8.0)
  expect (tab.value("Width").to_int() else 0) > 2400
}

test "a slide goes back if its touch is cancelled, and is one step if the finger lifts" {
  set_time_limit(120s)
  tab = open_on_phone(sample.street())
  tab.scroll_by("Age", 0.0, 2000.0)
  slide_width(tab)
  tab.cancel_touch()
  expect measure(tab) == "13.60 m" and tab.value("Width") == "1360" and tab.is_disabled("Undo")
  if each(true, false) { tab.reload() }
  expect measure(tab) == "13.60 m"
  slide_width(tab)
  tab.finger_up()
  slid = measure(tab)
  tab.click("Undo")
  expect measure(tab) == "13.60 m" and tab.is_disabled("Undo")
  tab.click("Redo")
  tab.reload()
  expect measure(tab) == slid and slid != "13.60 m"
}

test "a held key is one step, so Undo still reaches a street that was replaced" {
  set_time_limit(300s)
  tab = open_tab("/")
  tab.click("Add a house")
  nine_houses = in_browser(tab)
  tab.click("New street")
  question = tab.texts(css(".question p"))
  tab.click("Replace")
  arrived = in_browser(tab)
  hold_key(tab, "Street length", "right", 210)
  tab.key_up("right")
  expect in_browser(tab).length() == arrived.length() + 2100
  tab.click("Undo")
  expect in_browser(tab) == arrived
  tab.click("Undo")
  expect in_browser(tab) == nine_houses
  expect question == [
    "If it isn't saved to a file, only Undo can bring it back. Undo keeps your last 200 steps, and a reload or another tab's change empties it.",
  ]
}

test "a key that's held on a wall is one step" {
  tab = open_tab("/")
  tab.resize(1280, 830)
  hold_key(tab, "Right wall of house 2", "right", 10)
  tab.key_up("right")
  expect in_browser(tab).houses[1].width == 2160
  tab.click("Undo")
  expect measure(tab) == "13.60 m" and tab.is_disabled("Undo")
}

test "separate presses are separate steps" {
  tab = open_tab("/")
  for _ in 0..3 { tab.press_in("Street length", "right") }
  expect street_length(tab) == "90.80 m"
  tab.click("Undo")
  expect street_length(tab) == "90.70 m"
}
