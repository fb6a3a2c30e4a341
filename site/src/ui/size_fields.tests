import json
import test_tabs { BrowserTab, open_tab }
import ../helpers {
  choose_file, enter, entries, in_browser, open_house, open_street, plain_house, widths,
}

with test_tabs

// What Export shows when it's opened.
fn shown(tab: BrowserTab) -> List<Text> {
  tab.click("Export")
  found = entries(tab)
  tab.click("Close")
  found
}

test "the sizes outlast a reload and New street, and go with the design to another browser" {
  set_time_limit(120s)
  tab = open_tab("/")
  expect shown(tab) == ["60", "", "", ""]
  tab.click("Export")
  sizes: List<Text> = ["80", "600", "130", "20"]
  for at, field in Field.all { enter(tab, field.label, sizes[at]) }
  tab.reload()
  expect shown(tab) == sizes and widths(tab) == "820 1360 800 1260 1090 600 1180 860"
  tab.click("New street")
  tab.click("Replace")
  expect shown(tab) == sizes
  tab.click("Save design")
  design = tab.downloads()[0].text()
  elsewhere = open_tab("/", browser: "another computer")
  for (good, bad) in [(`"widest_panel":130`, `"widest_panel":29`), (`"bleed":20`, `"bleed":51`)] {
    choose_file(elsewhere, design.replace(good, bad))
    expect elsewhere.is_visible("That file isn't a street design, so nothing was changed.")
    expect shown(elsewhere) == ["60", "", "", ""] and elsewhere.is_disabled("Undo")
  }

  choose_file(elsewhere, design)
  expect shown(elsewhere) == sizes
}

test "a design from before there were sizes opens 60 cm high, with no wall and no panels" {
  older = `{"houses":[{"id":1,"luck":{"seed":1}}],"age":7,"neighborliness":0,"light":"noon"}`
  sizes = Sizes { height: 80, wall: 600, widest_panel: 130 }
  tab = open_street(Street { houses: [plain_house(1, 770)], sizes })
  if each(true, false) {
    choose_file(tab, older)
    tab.click("Replace")
  } else {
    tab.store(:local, "street", older)
    tab.reload()
  }

  expect widths(tab) == "1000" and shown(tab) == ["60", "", "", ""]
}

test "a design from before there was a bleed opens with its three sizes, and no bleed" {
  older =
    `{"houses":[{"id":1,"luck":{"seed":1}}],"sizes":{"height":80,"wall":600,"widest_panel":130}}`
  tab = open_street(Street { houses: [plain_house(1, 770)], sizes: Sizes { bleed: 20 } })
  if each(true, false) {
    choose_file(tab, older)
    tab.click("Replace")
  } else {
    tab.store(:local, "street", older)
    tab.reload()
  }

  expect shown(tab) == ["80", "600", "130", ""]
}

test "an entry is one step to undo, however it's finished" {
  (tab, field) = (open_house(770), each(Field.all))
  before = in_browser(tab)
  tab.click("Export")
  entry = if field == :bleed { "20" } else { "610" }
  for typed_so_far in 1..=entry.size { tab.type(field.label, entry[..typed_so_far]) }
  expect in_browser(tab) == before
  key = each("enter", "tab", "escape")
  tab.press(key)
  expect field.text_in(in_browser(tab).sizes) == entry
  if key != "escape" { tab.click("Close") }
  tab.click("Undo")
  expect in_browser(tab) == before and shown(tab) == ["60", "", "", ""] and tab.is_disabled("Undo")
  tab.click("Redo")
  expect shown(tab)[Int(field)] == entry and widths(tab) == "770"
}

test "an invalid entry changes nothing, even if it was valid on the way" {
  sizes = Sizes { height: 80, wall: 600, widest_panel: 130, bleed: 20 }
  (tab, field) = (open_street(Street { houses: [plain_house(1, 770)], sizes }), each(Field.all))
  (too_small, too_large, complaint) = match field {
    :height | :wall => ("4", "5001", "Each size has to be a whole number from 5 to 5000.")
    :widest_panel => ("29", "5001", "The widest panel has to be a whole number from 30 to 5000.")
    :bleed => ("-1", "51", "The bleed has to be a whole number from 0 to 50.")
  }

  tab.click("Export")
  for text in [too_large, too_small, "80.5", "2.5", "wide", "9".repeat(30)] {
    tab.type(field.label, "50")
    expect not tab.is_visible(complaint)
    enter(tab, field.label, text)
    expect tab.is_visible(complaint) and tab.value(field.label) == text
  }

  tab.click("Close")
  expect in_browser(tab).sizes == sizes and tab.is_disabled("Undo")
  expect shown(tab) == ["80", "600", "130", "20"]
}

test "the optional sizes can be at their limits, and blank again" {
  tab = open_house(770)
  tab.click("Export")
  enter(tab, "Your wall's width in cm", " 5000 ")
  enter(tab, "Widest panel in cm", "30")
  bleed: Bleed = each(0, 50)
  enter(tab, "Bleed in mm", "{bleed}")
  expect in_browser(tab).sizes == Sizes { wall: 5000, widest_panel: 30, bleed }
  for field in Field.all { enter(tab, field.label, "") }
  expect in_browser(tab).sizes == Sizes {} and entries(tab) == ["", "", "", ""]
}

test "two tabs that each enter a size keep both" {
  (tab, other) = (open_house(770), open_tab("/"))
  for it in [tab, other] { it.click("Export") }
  tab.type("Height in cm", "80")
  enter(other, "Your wall's width in cm", "600")
  tab.press("enter")
  expect entries(tab) == ["80", "600", "", ""] and entries(other) == entries(tab)
}

test "an entry doesn't save over a street that its tab slept through" {
  tab = open_house(770)
  tab.click("Export")
  newer = Street { houses: [plain_house(2, 900)], sizes: Sizes { wall: 90 } }
  tab.store(:local, "street", json.encode(newer), is_heard: false)
  enter(tab, "Height in cm", "80")
  expect in_browser(tab) == newer and entries(tab) == ["60", "90", "", ""]
}
