import json
import test_tabs { BrowserTab, css, open_tab, role }
import ./helpers { drawn, last_download, measure, open_house, open_street, plain_house, widths }
import ./rules/street { Street }

with test_tabs

test "the first visit opens on a lively street, and counts what it draws" {
  tab = open_tab("/")
  (balconies, baskets) = (drawn(tab, "balcony"), drawn(tab, "basket"))
  expect balconies > 20 and baskets > 4 and drawn(tab, "balcony-door") == balconies
  expect drawn(tab, "houses > g") == 8
    and drawn(tab, "front-door") == 8
    and drawn(tab, "cornice") == 8
  expect drawn(tab, "shop") > 0 and drawn(tab, "shop text") == drawn(tab, "shop")
  lines = drawn(tab, "lines > g")
  expect tab.has_text(
    css(".summary"),
    " · {balconies} balconies · {lines} lines · {baskets} baskets",
  )
}

test "dragging a wall adds a bay, and is one step to undo" {
  tab = open_house(770)
  expect tab.has_text(css(".summary"), "1 house · 4 households · 3 balconies")
  wall = tab.bounding_box("Right wall of house 1")
  tab.point_at("Right wall of house 1", 10.0, 100.0)
  tab.pointer_down()
  for distance in [20.0, 46.0] {
    tab.point_at(css("body"), wall.x + 10.0 + distance, wall.y + 100.0)
  }

  tab.pointer_up()
  expect measure(tab) == "10.00 m" and drawn(tab, "window") == 4 and drawn(tab, "balcony") == 4
  tab.click("Undo")
  expect measure(tab) == "7.70 m" and drawn(tab, "window") == 3 and tab.is_disabled("Undo")
  tab.press("ctrl+shift+z")
  expect measure(tab) == "10.00 m" and tab.is_disabled("Redo")
}

test "Escape calls off a drag, and leaves nothing to undo" {
  tab = open_house(770)
  tab.point_at("Right wall of house 1", 10.0, 100.0)
  tab.pointer_down()
  tab.point_at("Right wall of house 1", 50.0, 100.0)
  expect measure(tab) == "9.70 m"
  tab.press("escape")
  tab.pointer_up()
  expect measure(tab) == "7.70 m" and tab.is_disabled("Undo")
}

test "the keys move a wall and a roof, as far as their limits" {
  tab = open_house(770)
  tab.press_in("Right wall of house 1", "right")
  expect measure(tab) == "8.50 m"
  for _ in 0..7 { tab.press("left") }
  expect measure(tab) == "4.00 m" and drawn(tab, "window") + drawn(tab, "balcony") == 2
  for _ in 0..4 { tab.press_in("Roof of house 1", "up") }
  expect drawn(tab, "window") + drawn(tab, "balcony") == 3
}

test "a click selects a house, and the street is still there after a reload" {
  tab = open_street(Street { houses: [plain_house(5, 770), plain_house(6, 1000)] })
  expect measure(tab) == "7.70 m"
  tab.click("Select house 2")
  tab.press_in("Right wall of house 2", "right")
  tab.reload()
  tab.click("Select house 2")
  expect measure(tab) == "10.80 m"
}

test "another tab's change is shown, and can't be undone from here" {
  tab = open_house(770)
  tab.press_in("Right wall of house 1", "right")
  other = open_tab("/")
  other.resize(1280, 830)
  other.press_in("Right wall of house 1", "right")
  expect measure(tab) == "9.30 m" and tab.is_disabled("Undo")
}

test "a tab that slept through another's work doesn't save its old street over that" {
  tab = open_house(770)
  newer = Street { houses: [plain_house(5, 900), plain_house(6, 1200)] }
  tab.hide()
  tab.store(:local, "street", json.encode(newer), is_heard: false)
  tab.show()
  tab.click("Light: Night")
  tab.reload()
  expect widths(tab) == "900 1200"
}

test "no control saves over a street that its tab hasn't shown, and that street then appears" {
  set_time_limit(120s)
  tab = open_street(Street { houses: [plain_house(1, 770), plain_house(2, 500)] })
  for _ in 0..2 { tab.press_in("Right wall of house 2", "right") }
  tab.click("Undo")
  newer = json.encode(Street { houses: [plain_house(2, 900)] })
  tab.store(:local, "street", newer, is_heard: false)
  match each(
    "Undo",
    "Redo",
    "New street",
    "Open design",
    "Duplicate",
    "Remove",
    "Rhythm: Close",
    "Width",
    "Street length",
    "Right wall of house 2",
    "Export",
  ) {
    "Open design" => {
      design = json.encode(Street { houses: [plain_house(3, 400)] })
      tab.add_file("design.json", "application/json", design)
      tab.type("Open design", "design.json")
    }
    "Export" => {
      tab.click("Export")
      tab.type("Your wall's width in cm", "100")
      tab.click("Stretch the street to fit")
      tab.click("Close")
    }
    control if control is "Width" | "Street length" | "Right wall of house 2" =>
      tab.press_in(control, "right")
    control => tab.click(control)
  }

  expect tab.stored(:local, "street") == newer
  expect widths(tab) == "900" and tab.is_disabled("Undo") and tab.is_disabled("Redo")
}

test "editing goes on when the browser can't save" {
  tab = open_house(770)
  tab.set_storage_full(true)
  tab.press_in("Right wall of house 1", "right")
  tab.press("right")
  expect measure(tab) == "9.30 m"
}

test "a saved street that makes no sense gives way to the sample" {
  tab = open_tab("/")
  tab.store(:local, "street", `{"houses":[]}`)
  tab.reload()
  expect drawn(tab, "houses > g") == 8
}

const unread_notice = "Your saved street couldn't be read, so this is the opening one."

test "the page says that it couldn't read the saved street, and keeps it while work goes on" {
  tab = open_tab("/")
  expect not tab.is_visible(unread_notice)
  tab.store(:local, "street", `{"houses":[]}`)
  tab.reload()
  expect tab.is_visible(unread_notice) and drawn(tab, "houses > g") == 8
  tab.click("Light: Night")
  tab.click("Download what was saved")
  expect last_download(tab, "street-unread.txt") == `{"houses":[]}`
    and tab.is_visible(unread_notice)
  tab.click("Dismiss")
  expect not tab.is_visible(unread_notice)
  tab.reload()
  expect tab.is_checked("Light: Night") and not tab.is_visible(unread_notice)
}

test "the notice is gone after Dismiss or a reload, unless a reload finds the same text" {
  tab = open_tab("/")
  tab.store(:local, "street", "junk")
  tab.reload()
  tab.press_in("Dismiss", "enter")
  tab.reload()
  expect tab.is_visible(unread_notice)
  is_dismissed = each(true, false)
  if is_dismissed { tab.click("Dismiss") }
  tab.click("New street")
  expect tab.is_visible(unread_notice) == not is_dismissed
  tab.reload()
  expect not tab.is_visible(unread_notice)
}

test "the notice fits a phone" {
  tab = open_tab("/")
  tab.resize(320, 700)
  tab.store(:local, "street", "junk")
  tab.reload()
  expect tab.is_visible(unread_notice) and not tab.overflows_horizontally(css("html"))
}

type Arrival = before_loading | from_another_tab | while_asleep

test "whatever is saved, and however it got there, no street vanishes without a word" {
  set_time_limit(120s)
  design = json.encode(Street { houses: [plain_house(2, 900)] })
  cases: List<(Text, Bool)> = [
    (design, true),
    (design.replace(`"age"`, `"weather":"rain","age"`), true),
    (design.replace(`"morning"`, `"dusk"`), false),
    (design.first_bytes(design.size - 1), false),
    ("", false),
    ("\u{feff} Café\r\n", false),
  ]

  (text, is_readable) = each(cases)
  tab = if each(true, false) { open_tab("/") } else { open_house(770) }
  before = widths(tab)
  arrival = each(Arrival.all)
  tab.store(:local, "street", text, is_heard: arrival == :from_another_tab)
  if arrival == :before_loading { tab.reload() }
  for light in ["Light: Night", "Light: Noon"] { tab.click(light) }
  expect tab.is_visible(unread_notice) == (not is_readable and arrival == :before_loading)
  if is_readable {
    expect widths(tab) == "900"
  } else if arrival == :before_loading {
    expect drawn(tab, "houses > g") == 8
    tab.click("Download what was saved")
    expect last_download(tab, "street-unread.txt") == text
  } else {
    expect widths(tab) == before and tab.stored(:local, "street.unread") == text
  }
}

test "the whole street can be brought into view, and back" {
  tab = open_tab("/")
  expect tab.overflows_horizontally(css(".scroller"))
  tab.click("Whole street")
  expect not tab.overflows_horizontally(css(".scroller"))
  tab.click("Usual size")
  expect tab.overflows_horizontally(css(".scroller")) and tab.is_visible("Whole street")
}

test "the hint goes once something has been changed" {
  tab = open_house(770)
  expect tab.count(css(".hint")) == 1
  tab.press_in("Right wall of house 1", "right")
  expect tab.count(css(".hint")) == 0
}

test "every panel fits a phone, where a finger can stretch a house" {
  set_time_limit(120s)
  tab = open_house(770)
  tab.resize(390, 800)
  for panel in ["Floors", "Doors & cornices", "Windows", "Shops & paint", "Households", "Bays"] {
    tab.click(role(:tab, panel))
    expect not tab.overflows_horizontally(css("html"))
  }

  tab.finger_down("Right wall of house 1", 10.0, 100.0)
  tab.finger_move("Right wall of house 1", 53.0, 100.0)
  tab.finger_up()
  expect measure(tab) == "10.00 m"
}

test "a wall that's being dragged stays its own house's, when a second finger picks another" {
  tab = open_street(Street { houses: [plain_house(5, 770), plain_house(6, 2000)] })
  tab.finger_down("Right wall of house 1", 10.0, 100.0)
  tab.finger_down("Right wall of house 2", 10.0, 100.0, finger: 2)
  tab.finger_move("Right wall of house 1", 30.0, 100.0)
  tab.finger_up()
  tab.finger_up(finger: 2)
  expect widths(tab) == "870 2000"
}

test "a drag and whatever is done during it both take effect, each on its own house" {
  set_time_limit(120s)
  tab = open_street(Street { houses: [plain_house(5, 770), plain_house(6, 2000)] })
  wall = tab.bounding_box("Right wall of house 1")
  tab.finger_down("Right wall of house 1", 10.0, 100.0)
  tab.finger_move(css("body"), wall.x + 20.0, wall.y + 100.0)
  (meanwhile, expected) = each(
    ("Go to house 2", "870 2000"),
    ("Duplicate", "870 820 2000"),
    ("Remove", "2000"),
    ("Right wall of house 2", "870 2100"),
  )
  is_second_drag = meanwhile == "Right wall of house 2"
  if is_second_drag {
    tab.finger_down(meanwhile, 10.0, 100.0, finger: 2)
    tab.finger_move(meanwhile, 30.0, 100.0, finger: 2)
  } else {
    tab.press_in(meanwhile, "enter")
  }

  tab.finger_move(css("body"), wall.x + 30.0, wall.y + 100.0)
  tab.finger_up()
  if is_second_drag { tab.finger_up(finger: 2) }
  expect widths(tab) == expected
}

test "nothing that someone clicks or types breaks the page" {
  set_time_limit(300s)
  open_street(Street { houses: [plain_house(1, 770), plain_house(2, 500)] }).run_random_steps(80)
}

test "zooming in makes the picture bigger, and a handle finer" {
  tab = open_house(770)
  tab.click("Zoom in")
  tab.press_in("Right wall of house 1", "right")
  expect measure(tab) == "8.20 m"
  tab.click("Zoom out")
  tab.press_in("Right wall of house 1", "right")
  expect measure(tab) == "9.00 m" and tab.is_disabled("Zoom out")
}
