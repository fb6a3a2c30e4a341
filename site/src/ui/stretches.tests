import json
import test_tabs { BrowserTab, open_tab }
import ../helpers { enter, in_browser, measure, open_street, plain_house, street_length, widths }

with test_tabs

test "the keys stretch the street as evenly as a drag does" {
  tab = open_street(Street { houses: List.filled_by(12, at => plain_house(at, 500)) })
  for _ in 0..12 { tab.press_in("Street length", "right") }
  expect widths(tab) == List.filled(12, "510").join(" ")
}

type Stretch = longer | shorter | slide_to(notch: u8) | fit_wall(extra: u8)

test "however the street is stretched, it's as it was once it's back at its length" {
  set_time_limit(300s)
  kinds = [Stretch.longer, :shorter, :slide_to(0), :slide_to(255), :fit_wall(77)]
  (first, second) = (each(kinds), each(kinds))
  tab = open_street(Street {
    houses: [plain_house(5, 430), plain_house(6, 1210), plain_house(7, 560)],
  })

  for stretch in [first, first, second, second] {
    match stretch {
      :longer => tab.press_in("Street length", "right")
      :shorter => tab.press_in("Street length", "left")
      :slide_to(notch) => {
        tab.type("Street length", "{1200 + 30 * Int(notch)}")
        tab.focus("Age")
      }
      :fit_wall(extra) => {
        tab.click("Export")
        tab.type("Your wall's width in cm", "{54 + extra / 2}")
        tab.click("Stretch the street to fit")
        tab.click("Close")
      }
    }
  }

  tab.type("Street length", "2200")
  expect widths(tab) == "430 1210 560"
}

test "stretching to one wall after another keeps the proportions that the street began with" {
  tab = open_street(Street { houses: [plain_house(1, 500), plain_house(2, 1500)] })
  tab.click("Export")
  for wall in ["190", "120"] {
    enter(tab, "Your wall's width in cm", wall)
    tab.click("Stretch the street to fit")
  }

  tab.click("Close")
  expect widths(tab) == "875 2625" and in_browser(tab).sizes.wall == 120
}

test "a stretch starts from the street as it is after an edit, an undo or another tab's work" {
  tab = open_street(Street { houses: [plain_house(5, 500), plain_house(6, 1000)] })
  tab.type("Street length", "3000")
  tab.type("Width", "2000")
  tab.type("Street length", "2000")
  expect widths(tab) == "1000 1000"
  for _ in 0..2 { tab.click("Undo") }
  tab.type("Street length", "2400")
  expect widths(tab) == "800 1600"
  tab.store(:local, "street", json.encode(Street { houses: [plain_house(5, 900)] }))
  tab.type("Street length", "1000")
  expect widths(tab) == "1000"
}

// Squeezes the opening street until every house is at its narrowest.
fn open_squeezed() -> BrowserTab {
  tab = open_tab("/")
  tab.type("Street length", "4280")
  expect widths(tab) == List.filled(8, "400").join(" ")
  tab
}

test "entering a size doesn't end a run of stretches" {
  tab = open_squeezed()
  tab.click("Export")
  enter(tab, "Bleed in mm", "20")
  tab.click("Close")
  tab.type("Street length", "9050")
  expect widths(tab) == "820 1360 800 1260 1090 600 1180 860"
}

test "a change of light ends a run of stretches" {
  tab = open_squeezed()
  tab.click("Light: Night")
  tab.type("Street length", "9080")
  expect widths(tab) == List.filled(8, "1000").join(" ")
}

type Idle = cancelled_touch | redo_with_no_step | drag_out_and_back

test "a drag that changes nothing ends a run of stretches, but what never lands doesn't" {
  set_time_limit(120s)
  (tab, idle) = (open_squeezed(), each(Idle.all))
  match idle {
    :cancelled_touch => {
      tab.finger_down("Right wall of house 2", 10.0, 100.0)
      tab.finger_move("Right wall of house 2", 50.0, 100.0)
      expect measure(tab) != "4.00 m"
      tab.cancel_touch()
    }
    :redo_with_no_step => tab.press("ctrl+shift+z")
    :drag_out_and_back => {
      tab.point_at("Width", 100.0, 8.0)
      tab.pointer_down()
      tab.point_at("Width", -50.0, 8.0)
      tab.pointer_up()
    }
  }

  tab.type("Street length", "9080")
  expect (widths(tab) == List.filled(8, "1000").join(" ")) == (idle == :drag_out_and_back)
}

test "stretching to a wall takes the place of a stretch that's still held" {
  set_time_limit(120s)
  tab = open_tab("/")
  tab.point_at("Street length", 200.0, 8.0)
  tab.pointer_down()
  expect street_length(tab) != "90.50 m"
  tab.press_in("Export", "enter")
  enter(tab, "Your wall's width in cm", "300")
  tab.press_in("Stretch the street to fit", "enter")
  expect street_length(tab) == "114.60 m"
  tab.pointer_up()
  expect in_browser(tab).length() == 11460
}
