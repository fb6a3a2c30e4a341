import codec
import json
import sha256
import test_tabs { BrowserTab, css, open_tab }
import ../rules/house { House }
import ../rules/sample
import ../helpers {
  download_banner, drawn, enter, in_browser, measure, open_for_wall, open_house, open_street,
  plain_house, street_length, three_baskets,
}

with test_tabs

// The picture of this house is 1410 cm wide and 2070 cm high.
fn open_dialog() -> BrowserTab {
  tab = open_house(770)
  tab.click("Export")
  tab
}

fn times(text: Str, part: Str) -> Int { text.split_text(part).list().size - 1 }

test "the file is the picture on the stage, at the size that the dialog gives" {
  tab = open_dialog()
  expect tab.is_visible("One continuous drawing, 40.9 cm wide and 60 cm high.")
  svg = download_banner(tab)
  expect svg.starts_with(
    `<svg xmlns="http://www.w3.org/2000/svg" width="40.9cm" height="60cm" viewBox="-320 -1900 1410 2070"`
  )
  expect times(svg, "<svg") == 1 and times(svg, `class="balcony"`) == 3
  expect times(svg, "<path") == tab.count(css(".sheet path"))
}

test "a path and a sign are written just as the stage shows them, in its light" {
  tab = open_house(770)
  tab.click("Light: Sunset")
  tab.click("Export")
  svg = download_banner(tab)
  for selector in [".wall > :first-child", ".wall > :nth-child(2)", ".wall > :nth-child(3)"] {
    names = ["d", "fill", "stroke", "stroke-width", "opacity"]
    shown = names.map(name => "{name}=\"{tab.attribute(css(".sheet {selector}"), name) else "?"}\"")
    expect svg.contains("<path {shown.join(" ")}/>")
  }

  expect tab.texts(css(".sheet text")) == ["BAKERY"] and svg.contains(">BAKERY</text>")
}

test "in the file too, a basket goes round the poles below it" {
  tab = open_street(three_baskets(700))
  tab.click("Export")
  svg = download_banner(tab)
  expect times(svg, `class="basket"`) == 3
  for x in [350, 67, 633] {
    expect svg.contains("<g transform=\"translate({x})\"><g class=\"rope\"")
  }
}

test "the diagram of routes stays out of the file" {
  tab = open_house(770)
  tab.click("Show routes")
  tab.click("Export")
  expect drawn(tab, "routes") == 1 and not download_banner(tab).contains("routes")
}

test "the street stretches to fill a wall" {
  tab = open_dialog()
  tab.type("Height in cm", "100")
  tab.type("Your wall's width in cm", "150")
  tab.click("Stretch the street to fit")
  expect download_banner(tab).contains(`width="150.0cm" height="100cm"`)
  tab.click("Close")
  expect measure(tab) == "24.65 m"
}

test "a wall that the houses can't fill is refused, with what to do about it" {
  tab = open_dialog()
  tab.type("Your wall's width in cm", "400")
  expect tab.is_visible(
    "These houses only stretch to 105.5 cm. Add some, or make the banner taller."
  )
  expect tab.is_disabled("Stretch the street to fit")
  tab.type("Your wall's width in cm", "20")
  expect tab.is_visible(
    "These houses only shrink to 30.1 cm. Remove some, or make the banner lower."
  )
  for width in ["-3", "80.5", "wide"] {
    tab.type("Your wall's width in cm", width)
    expect tab.is_visible("Each size has to be a whole number from 5 to 5000.")
  }

  expect tab.is_enabled("Download SVG")
}

test "nothing is downloaded without a height" {
  tab = open_dialog()
  for height in ["", "0", "tall", "5001"] {
    tab.type("Height in cm", height)
    expect tab.is_disabled("Download SVG")
      and tab.is_visible("Each size has to be a whole number from 5 to 5000.")
  }
}

const wall = "Your wall's width in cm"

// What the stage says about the wall, and then what Export does.
fn said_of_fit(tab: BrowserTab) -> List<Text> {
  tab.texts(css(".fit")).filter(text => not text.is_empty())
}

test "the stage and Export both say how the street fits the wall, and a misfit still exports" {
  set_time_limit(120s)
  tab = open_for_wall("")
  expect said_of_fit(tab) == [] and tab.is_disabled("Fill with houses")
  enter(tab, wall, "200")
  expect said_of_fit(tab) == ["40.2 cm too long for your wall", "40.2 cm too long for your wall"]
  expect tab.is_disabled("Fill with houses")
    and tab.is_visible("The street is already long enough.")
  expect tab.is_enabled("Stretch the street to fit")
  enter(tab, wall, "600")
  expect said_of_fit(tab) == ["359.8 cm short of your wall", "359.8 cm short of your wall"]
  expect download_banner(tab).contains(`width="240.2cm" height="60cm"`)
  tab.click("Close")
  tab.click("Undo")
  expect said_of_fit(tab) == ["40.2 cm too long for your wall"]
  tab.click("Redo")
  tab.reload()
  expect said_of_fit(tab) == ["359.8 cm short of your wall"] and street_length(tab) == "90.50 m"
}

test "raising a roof leaves a stretched street short of the wall, until it's filled" {
  set_time_limit(120s)
  tab = open_for_wall("600")
  tab.click("Stretch the street to fit")
  expect said_of_fit(tab) == ["Fits your wall", "Fits your wall"]
  tab.click("Close")
  tab.click("Floors")
  tab.type("Height", "2400")
  expect said_of_fit(tab) == ["114.4 cm short of your wall"] and street_length(tab) == "235.60 m"
  tab.click("Export")
  expect tab.is_disabled("Stretch the street to fit")
  tab.click("Fill with houses")
  tab.click("Close")
  expect said_of_fit(tab) == ["Fits your wall"] and street_length(tab) == "292.60 m"
}

test "the stage says how the street fits during a drag" {
  tab = open_dialog()
  enter(tab, wall, "50")
  tab.click("Close")
  expect said_of_fit(tab) == ["9.1 cm short of your wall"]
  tab.point_at("Right wall of house 1", 10.0, 100.0)
  tab.pointer_down()
  tab.point_at("Right wall of house 1", 50.0, 100.0)
  expect measure(tab) == "9.70 m" and said_of_fit(tab) == ["3.3 cm short of your wall"]
  tab.press("escape")
  expect said_of_fit(tab) == ["9.1 cm short of your wall"]
}

test "Fill with houses makes the street fit, as one step to undo after the entry's own" {
  set_time_limit(120s)
  tab = open_for_wall("")
  tab.type(wall, "600")
  tab.click("Fill with houses")
  expect said_of_fit(tab) == ["Fits your wall", "Fits your wall"]
  expect tab.is_disabled("Fill with houses") and download_banner(tab).contains(`width="600.0cm"`)
  tab.click("Close")
  houses = in_browser(tab).houses
  expect street_length(tab) == "235.60 m" and houses[..8] == sample.street().houses
  expect houses[8..].all(house => 650 <= house.width <= 1400 and house.height <= 1830)
  tab.click("Undo")
  expect in_browser(tab).houses == sample.street().houses and in_browser(tab).sizes.wall == 600
}

test "a wall that can't be filled says why, and one a centimeter from it can be" {
  set_time_limit(120s)
  (refused, reason, nearest, count, length) = each(
    ("250", "Only 3.93 m is left, and a house needs 4.00 m.", "251", 9, "94.84 m"),
    (
      "1133",
      "There's 360.08 m to fill, and 12 more houses can only cover 360.00 m. A street has at most 20.",
      "1132",
      20,
      "450.17 m",
    ),
  )
  tab = open_for_wall(refused)
  expect tab.is_disabled("Fill with houses") and tab.is_visible(reason)
  enter(tab, wall, nearest)
  tab.press_in("Fill with houses", "enter")
  expect drawn(tab, "houses > g") == count and tab.is_focused(css("dialog .fit"))
  tab.press("escape")
  expect street_length(tab) == length and said_of_fit(tab) == ["Fits your wall"]
}

test "a full street, or a last alley that reaches the wall's end, says so" {
  (street, width, reason) = each(
    (
      Street { houses: List.filled_by(20, at => plain_house(at, 400)) },
      "300",
      "A street has at most 20 houses, so no more can be added.",
    ),
    (
      Street { houses: [House { ..plain_house(1, 770), alley: 800 }] },
      "60",
      "Your last house's alley leaves no room for another house.",
    ),
  )
  tab = open_street(street)
  tab.click("Export")
  enter(tab, wall, width)
  expect tab.is_disabled("Fill with houses") and tab.is_visible(reason)
  expect tab.is_enabled("Stretch the street to fit")
}

test "neither filling nor stretching saves over a street that its tab slept through" {
  tab = open_dialog()
  enter(tab, wall, "100")
  newer = Street { houses: [plain_house(2, 900)] }
  tab.store(:local, "street", json.encode(newer), is_heard: false)
  tab.click(each("Fill with houses", "Stretch the street to fit"))
  expect in_browser(tab) == newer and drawn(tab, "houses > g") == 1
}

const bleed = "Bleed in mm"

fn said_of_size(tab: BrowserTab) -> List<Text> { tab.texts(css("dialog footer span")) }

test "a bleed makes the file larger, and with 0 or none the file is just these bytes" {
  set_time_limit(120s)
  tab = open_for_wall("")
  banner = "One continuous drawing, 240.2 cm wide and 60 cm high."
  pictures = [css(".sheet > svg"), css("dialog svg[role=img]")]
  (windows, paths) = (pictures.map(it => tab.attribute(it, "viewBox")), tab.count(css("path")))
  tab.type(bleed, "30")
  expect said_of_size(tab) == [banner, "With 30 mm of bleed, the file is 246.2 by 66.0 cm."]
  expect download_banner(tab).contains(`width="246.2cm" height="66.0cm"`)
  expect pictures.map(it => tab.attribute(it, "viewBox")) == windows
  expect tab.count(css("path")) == paths
  for entry in ["0", ""] {
    enter(tab, bleed, entry)
    expect said_of_size(tab) == [banner]

    // Any change to the artwork will change this sum.
    expect codec.hex(sha256.sha256(download_banner(tab)))
      == "dc5efde4b4e728840e7ec1c9dfff010040e010bbe792d728e3b668331109b06a"
  }
}

test "a bleed changes neither filling, stretching nor the fit" {
  set_time_limit(120s)
  tab = open_for_wall("600")
  enter(tab, bleed, "3")
  tab.click(each("Fill with houses", "Stretch the street to fit"))
  expect said_of_fit(tab) == ["Fits your wall", "Fits your wall"]
  expect download_banner(tab).contains(`width="600.6cm" height="60.6cm"`)
  enter(tab, bleed, "50")
  expect said_of_fit(tab) == ["Fits your wall", "Fits your wall"]
  expect download_banner(tab).contains(`width="610.0cm" height="70.0cm"`)
  tab.click("Close")
  expect street_length(tab) == "235.60 m"
}

test "a bleed may be as wide as the banner is high" {
  tab = open_for_wall("")
  enter(tab, "Height in cm", "5")
  enter(tab, bleed, "50")
  expect said_of_size(tab) == [
    "One continuous drawing, 20.0 cm wide and 5 cm high.",
    "With 50 mm of bleed, the file is 30.0 by 15.0 cm.",
  ]

  expect download_banner(tab).contains(`width="30.0cm" height="15.0cm"`)
}

test "nothing is downloaded while the bleed is invalid" {
  tab = open_dialog()
  tab.type(bleed, "51")
  expect tab.is_disabled("Download SVG")
  tab.type(bleed, "5")
  expect tab.is_enabled("Download SVG")
}

test "an invalid size disables just the buttons that depend on it" {
  set_time_limit(120s)
  tab = open_for_wall("600")
  enter(tab, "Widest panel in cm", "130")
  remedies = ["Stretch the street to fit", "Fill with houses"]
  panels = ["Download panel 1 of 2", "Download panel 2 of 2"]
  enter(tab, wall, "wide")
  expect tab.is_enabled("Download SVG") and panels.all(it => tab.is_enabled(it))
  expect remedies.all(it => tab.is_disabled(it))
  enter(tab, wall, "600")
  enter(tab, "Widest panel in cm", "29")
  expect tab.is_enabled("Download SVG") and remedies.all(it => tab.is_enabled(it))
  expect tab.texts(css(".panel-list b")) == ["Panel 1: 130.0 cm wide", "Panel 2: 112.2 cm wide"]
  expect panels.all(it => tab.is_disabled(it))
}
