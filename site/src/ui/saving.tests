import json
import test_tabs { open_tab }
import ../helpers { measure, open_house, open_street, plain_house, widths }

with test_tabs

test "a click selects a house, and the street is still there after a reload" {
  tab = open_street(Street { houses: [plain_house(5, 770), plain_house(6, 1000)] })
  expect measure(tab) == "7.70 m"
  tab.click("Select house 2")
  tab.press_in("Right wall of house 2", "right")
  tab.reload()
  tab.click("Select house 2")
  expect measure(tab) == "10.80 m"
}

test "another tab's change is shown, and can't be undone from here" {
  tab = open_house(770)
  tab.press_in("Right wall of house 1", "right")
  other = open_tab("/")
  other.resize(1280, 830)
  other.press_in("Right wall of house 1", "right")
  expect measure(tab) == "9.30 m" and tab.is_disabled("Undo")
}

test "a tab that slept through another's work doesn't save its old street over that" {
  tab = open_house(770)
  newer = Street { houses: [plain_house(5, 900), plain_house(6, 1200)] }
  tab.hide()
  tab.store(:local, "street", json.encode(newer), is_heard: false)
  tab.show()
  tab.click("Light: Night")
  tab.reload()
  expect widths(tab) == "900 1200"
}

test "no control saves over a street that its tab hasn't shown, and that street then appears" {
  set_time_limit(120s)
  tab = open_street(Street { houses: [plain_house(1, 770), plain_house(2, 500)] })
  for _ in 0..2 { tab.press_in("Right wall of house 2", "right") }
  tab.click("Undo")
  newer = json.encode(Street { houses: [plain_house(2, 900)] })
  tab.store(:local, "street", newer, is_heard: false)
  match each(
    "Undo",
    "Redo",
    "New street",
    "Open design",
    "Duplicate",
    "Remove",
    "Rhythm: Close",
    "Width",
    "Street length",
    "Right wall of house 2",
    "Export",
  ) {
    "Open design" => {
      design = json.encode(Street { houses: [plain_house(3, 400)] })
      tab.add_file("design.json", "application/json", design)
      tab.type("Open design", "design.json")
    }
    "Export" => {
      tab.click("Export")
      tab.type("Your wall's width in cm", "100")
      tab.click("Stretch the street to fit")
      tab.click("Close")
    }
    control if control is "Width" | "Street length" | "Right wall of house 2" =>
      tab.press_in(control, "right")
    control => tab.click(control)
  }

  expect tab.stored(:local, "street") == newer
  expect widths(tab) == "900" and tab.is_disabled("Undo") and tab.is_disabled("Redo")
}

test "editing goes on when the browser can't save" {
  tab = open_house(770)
  tab.set_storage_full(true)
  tab.press_in("Right wall of house 1", "right")
  tab.press("right")
  expect measure(tab) == "9.30 m"
}
