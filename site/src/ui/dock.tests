import json
import test_tabs { BrowserTab, css, open_tab }
import ../helpers {
  drawn, enter, in_browser, measure, open_house, open_street, plain_house, street_length, widths,
}
import ../rules/house { House }
import ../rules/street { Street }

with test_tabs

fn ruler(tab: BrowserTab) -> Text { tab.texts(css(".ruler li")).join(" ") }
fn advice(tab: BrowserTab) -> Text { tab.texts(css(".ruler figcaption")).join("") }

test "the ruler adds up, and a bay arrives at the width that it promised" {
  tab = open_house(851)
  expect ruler(tab) == "50 250 250 250 51"
  expect advice(tab) == "3 bays and 2 margins make 851 cm. Another bay fits at 10.00 m."
  tab.type("Width", "990")
  expect ruler(tab) == "67 285 285 285 68"
  tab.type("Width", "1000")
  expect ruler(tab) == "40 230 230 230 230 40"
  tab.type("Width", "3000")
  expect advice(tab) == "12 bays and 2 margins make 3000 cm. No house is wide enough for another."
}

test "windows keep their size until the limit on bays is reached" {
  tab = open_house(770)
  pane = css(".sheet .houses > g > :nth-child(1 of .window) > :first-child")
  expect tab.attribute(pane, "d") == "M-11 0h122v166h-122z"
  tab.type("Width", "1170")
  expect tab.attribute(pane, "d") == "M-11 0h122v166h-122z"
  tab.type("Most bays", "3")
  expect tab.attribute(pane, "d") == "M-11 0h172v166h-172z"
  expect advice(tab).ends_with("That's the most bays it may have, so its windows stretch.")
}

test "a rhythm divides the house again, and undo puts the choice back" {
  tab = open_house(1320)
  tab.click("Rhythm: Alternating")
  expect ruler(tab) == "40 300 170 300 170 300 40"
  tab.click("Undo")
  expect tab.is_checked("Rhythm: Even") and not tab.is_checked("Rhythm: Alternating")
}

test "floors and balconies follow their rules" {
  tab = open_house(770)
  tab.click("Floors")
  tab.type("Height", "1680")
  expect tab.is_visible("3 upper floors, with 5 balconies.") and drawn(tab, "balcony") == 5
  tab.click("Floors: Low ceilings")
  tab.click("Balconies: Middle")
  expect tab.is_visible("4 upper floors, with 4 balconies.")
  expect drawn(tab, "balcony") == 4
    and drawn(tab, "balcony-door") == 4
    and drawn(tab, "window") == 8
}

test "the street's length stretches every house, and leaves the alley" {
  tab = open_street(Street {
    houses: [House { ..plain_house(5, 600), alley: 200 }, plain_house(6, 1200)],
  })

  expect tab.attribute("Street length", "aria-valuetext") == "20.00 m"
  tab.type("Street length", "2900")
  expect measure(tab) == "9.00 m"
  tab.type("Alley on the right", "0")
  expect tab.attribute("Street length", "aria-valuetext") == "27.00 m" and drawn(tab, "alley") == 0
  tab.click("Select house 2")
  expect measure(tab) == "18.00 m" and not tab.is_visible("Alley on the right")
}

test "the keys stretch the street as evenly as a drag does" {
  tab = open_street(Street { houses: List.filled_by(12, at => plain_house(at, 500)) })
  for _ in 0..12 { tab.press_in("Street length", "right") }
  expect widths(tab) == List.filled(12, "510").join(" ")
}

type Stretch = longer | shorter | slide_to(notch: u8) | fit_wall(extra: u8)

test "however the street is stretched, it's as it was once it's back at its length" {
  set_time_limit(300s)
  kinds = [Stretch.longer, :shorter, :slide_to(0), :slide_to(255), :fit_wall(77)]
  (first, second) = (each(kinds), each(kinds))
  tab = open_street(Street {
    houses: [plain_house(5, 430), plain_house(6, 1210), plain_house(7, 560)],
  })

  for stretch in [first, first, second, second] {
    match stretch {
      :longer => tab.press_in("Street length", "right")
      :shorter => tab.press_in("Street length", "left")
      :slide_to(notch) => {
        tab.type("Street length", "{1200 + 30 * Int(notch)}")
        tab.focus("Age")
      }
      :fit_wall(extra) => {
        tab.click("Export")
        tab.type("Your wall's width in cm", "{54 + extra / 2}")
        tab.click("Stretch the street to fit")
        tab.click("Close")
      }
    }
  }

  tab.type("Street length", "2200")
  expect widths(tab) == "430 1210 560"
}

test "a stretch starts from the street as it is after an edit, an undo or another tab's work" {
  tab = open_street(Street { houses: [plain_house(5, 500), plain_house(6, 1000)] })
  tab.type("Street length", "3000")
  tab.type("Width", "2000")
  tab.type("Street length", "2000")
  expect widths(tab) == "1000 1000"
  for _ in 0..2 { tab.click("Undo") }
  tab.type("Street length", "2400")
  expect widths(tab) == "800 1600"
  tab.store(:local, "street", json.encode(Street { houses: [plain_house(5, 900)] }))
  tab.type("Street length", "1000")
  expect widths(tab) == "1000"
}

// Squeezes the opening street until every house is at its narrowest.
fn open_squeezed() -> BrowserTab {
  tab = open_tab("/")
  tab.type("Street length", "4280")
  expect widths(tab) == List.filled(8, "400").join(" ")
  tab
}

test "entering a size doesn't end a run of stretches" {
  tab = open_squeezed()
  tab.click("Export")
  enter(tab, "Bleed in mm", "20")
  tab.click("Close")
  tab.type("Street length", "9050")
  expect widths(tab) == "820 1360 800 1260 1090 600 1180 860"
}

test "a change of light ends a run of stretches" {
  tab = open_squeezed()
  tab.click("Light: Night")
  tab.type("Street length", "9080")
  expect widths(tab) == List.filled(8, "1000").join(" ")
}

type Idle = cancelled_touch | redo_with_no_step | drag_out_and_back

test "a drag that changes nothing ends a run of stretches, but what never lands doesn't" {
  set_time_limit(120s)
  (tab, idle) = (open_squeezed(), each(Idle.all))
  match idle {
    :cancelled_touch => {
      tab.finger_down("Right wall of house 2", 10.0, 100.0)
      tab.finger_move("Right wall of house 2", 50.0, 100.0)
      expect measure(tab) != "4.00 m"
      tab.cancel_touch()
    }
    :redo_with_no_step => tab.press("ctrl+shift+z")
    :drag_out_and_back => {
      tab.point_at("Width", 100.0, 8.0)
      tab.pointer_down()
      tab.point_at("Width", -50.0, 8.0)
      tab.pointer_up()
    }
  }

  tab.type("Street length", "9080")
  expect (widths(tab) == List.filled(8, "1000").join(" ")) == (idle == :drag_out_and_back)
}

test "stretching to a wall takes the place of a stretch that's still held" {
  set_time_limit(120s)
  tab = open_tab("/")
  tab.point_at("Street length", 200.0, 8.0)
  tab.pointer_down()
  expect street_length(tab) != "90.50 m"
  tab.press_in("Export", "enter")
  enter(tab, "Your wall's width in cm", "300")
  tab.press_in("Stretch the street to fit", "enter")
  expect street_length(tab) == "114.60 m"
  tab.pointer_up()
  expect in_browser(tab).length() == 11460
}

test "neighborliness brings people and baskets out" {
  tab = open_house(3000)
  expect drawn(tab, "resident") == 0 and drawn(tab, "basket") == 0 and tab.is_visible("Strangers")
  tab.type("Neighborliness", "100")
  expect drawn(tab, "resident") > 5
    and drawn(tab, "basket") > 0
    and tab.is_visible("One big family")
}

test "the light changes the color of the walls" {
  tab = open_house(770)
  wall = css(".sheet .wall > :first-child")
  tab.click("Light: Noon")
  expect tab.attribute(wall, "fill") == "rgb(234,182,87)"
  tab.click("Light: Night")
  expect tab.attribute(wall, "fill") == "rgb(139,108,70)"
}

test "age only ever adds blemishes, and moves no balcony" {
  tab = open_house(2000)
  expect tab.is_visible("Freshly painted")
  expect drawn(tab, "blemish") + drawn(tab, "stains") + drawn(tab, "ivy") == 0
  tab.type("Age", "60")
  weathered = drawn(tab, "blemish")
  tab.type("Age", "100")
  expect 0 < weathered < drawn(tab, "blemish") and drawn(tab, "ivy") == 1
  expect tab.is_visible("Crumbling") and drawn(tab, "balcony") == 8
}
