// What the tests share.
import json
import test_tabs { BrowserTab, css, open_blank_tab, open_tab }
import ./rules/bays { Width }
import ./rules/house { Apartment, Balconies, Habits, House }
import ./rules/luck { Luck }
import ./rules/sample
import ./rules/street { Street }

// Two upper floors of even bays, with checkered balconies. A width of 770 has exactly three bays.
pub fn plain_house(id: Int, width: Width) -> House {
  House { id, luck: Luck { seed: 1 }.at(id), width, height: 1140 }
}

// One house with three households, one above another, who each have a basket and nothing else.
pub fn three_baskets(width: Width, balconies: Balconies = :nowhere) -> Street {
  var house = House { ..sample.street().houses[0], width, height: 1460, balconies, ground: :homes }
  for level in 0..3 {
    house.choose_habits(Apartment { level, unit: 0 }, Habits { basket: true })
  }

  Street { houses: [house], neighborliness: 0 }
}

// Opens the page on a saved street, in a window where the stage has five centimeters to a pixel.
pub fn open_street(street: Street) -> BrowserTab {
  tab = open_blank_tab()
  tab.resize(1280, 830)
  tab.store(:local, "street", json.encode(street))
  tab.visit("/")
  tab
}

// Opens the page on a saved street, on a phone that has a touch screen.
pub fn open_on_phone(street: Street) -> BrowserTab {
  tab = open_blank_tab()
  tab.add_touch_screen()
  tab.resize(390, 800)
  tab.store(:local, "street", json.encode(street))
  tab.visit("/")
  tab
}

// Opens a street of one plain house, where nobody is neighborly.
pub fn open_house(width: Width) -> BrowserTab {
  open_street(Street { houses: [plain_house(1, width)], neighborliness: 0 })
}

// How many of a figure, such as a balcony, are in the picture on the stage.
pub fn drawn(tab: BrowserTab, figure: Str) -> Int { tab.count(css(".sheet .{figure}")) }

// The widths of the houses on the stage, from left to right.
pub fn widths(tab: BrowserTab) -> Text {
  List
    .filled_by(
      drawn(tab, "houses > g"),
      at => tab.attribute("Right wall of house {at + 1}", "aria-valuenow") else "?",
    )
    .join(" ")
}

pub fn measure(tab: BrowserTab) -> Text { tab.texts(css(".measure")).join("") }

pub const design_name = "street-of-balconies.json"
pub const banner_name = "street-of-balconies.svg"

// All of the latest download, which has to have this name.
pub fn last_download(tab: BrowserTab, name: Str) -> Text {
  file = tab.downloads().last() else panic("nothing was downloaded")
  expect file.name == name
  file.body.utf8() else panic("{name} isn't text")
}

// Downloads the whole banner. If Export is closed, it's opened for that and closed again.
pub fn download_banner(tab: BrowserTab) -> Text {
  is_closed = tab.count(css("dialog.export")) == 0
  if is_closed { tab.click("Export") }
  tab.click("Download SVG")
  if is_closed { tab.click("Close") }
  last_download(tab, banner_name)
}

pub fn choose_file(tab: BrowserTab, contents: [u8]) {
  tab.add_file(design_name, "application/json", contents)
  tab.type("Open design", design_name)
}

pub fn street_length(tab: BrowserTab) -> Text? { tab.attribute("Street length", "aria-valuetext") }

// The street that a reload would show.
pub fn in_browser(tab: BrowserTab) -> Street {
  json.decode<Street>(tab.stored(:local, "street") else return sample.street())
}

// Finishes an entry in one of Export's fields.
pub fn enter(tab: BrowserTab, field: Str, text: Str) {
  tab.type(field, text)
  tab.press("enter")
}

// What's in Export's four fields.
pub fn entries(tab: BrowserTab) -> List<Text> {
  labels = ["Height in cm", "Your wall's width in cm", "Widest panel in cm", "Bleed in mm"]
  labels.map(label => tab.value(label))
}

// Opens Export on the opening street, and enters a wall's width.
pub fn open_for_wall(width: Str) -> BrowserTab {
  tab = open_tab("/")
  tab.click("Export")
  enter(tab, "Your wall's width in cm", width)
  tab
}
