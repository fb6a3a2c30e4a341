import test_tabs { BrowserTab, css, open_tab }
import ../helpers { drawn, measure, open_house, open_street, three_baskets, enter, street_length }

with test_tabs

// The picture of this house is 1410 cm wide and 2070 cm high.
fn open_dialog() -> BrowserTab {
  tab = open_house(770)
  tab.click("Export")
  tab
}

fn downloaded(tab: BrowserTab) -> Text {
  tab.click("Download SVG")
  file = tab.downloads().last() else panic("nothing was downloaded")
  expect file.name == "street-of-balconies.svg"
  file.text()
}

fn times(text: Str, part: Str) -> Int { text.split_text(part).list().size - 1 }

test "the file is the picture on the stage, at the size that the dialog gives" {
  tab = open_dialog()
  expect tab.is_visible("One continuous drawing, 40.9 cm wide and 60 cm high.")
  svg = downloaded(tab)
  expect svg.starts_with(
    `<svg xmlns="http://www.w3.org/2000/svg" width="40.9cm" height="60cm" viewBox="-320 -1900 1410 2070"`
  )
  expect times(svg, "<svg") == 1 and times(svg, `class="balcony"`) == 3
  expect times(svg, "<path") == tab.count(css(".sheet path"))
}

test "a path and a sign are written just as the stage shows them, in its light" {
  tab = open_house(770)
  tab.click("Light: Sunset")
  tab.click("Export")
  svg = downloaded(tab)
  for selector in [".wall > :first-child", ".wall > :nth-child(2)", ".wall > :nth-child(3)"] {
    names = ["d", "fill", "stroke", "stroke-width", "opacity"]
    shown = names.map(name => "{name}=\"{tab.attribute(css(".sheet {selector}"), name) else "?"}\"")
    expect svg.contains("<path {shown.join(" ")}/>")
  }

  expect tab.texts(css(".sheet text")) == ["BAKERY"] and svg.contains(">BAKERY</text>")
}

test "in the file too, a basket goes round the poles below it" {
  tab = open_street(three_baskets(700))
  tab.click("Export")
  svg = downloaded(tab)
  expect times(svg, `class="basket"`) == 3
  for x in [350, 67, 633] {
    expect svg.contains("<g transform=\"translate({x})\"><g class=\"rope\"")
  }
}

test "the diagram of routes stays out of the file" {
  tab = open_house(770)
  tab.click("Show routes")
  tab.click("Export")
  expect drawn(tab, "routes") == 1 and not downloaded(tab).contains("routes")
}

test "the street stretches to fill a wall" {
  tab = open_dialog()
  tab.type("Height in cm", "100")
  tab.type("Your wall's width in cm", "150")
  tab.click("Stretch the street to fit")
  expect downloaded(tab).contains(`width="150.0cm" height="100cm"`)
  tab.click("Close")
  expect measure(tab) == "24.65 m"
}

test "a wall that the houses can't fill is refused, with what to do about it" {
  tab = open_dialog()
  tab.type("Your wall's width in cm", "400")
  expect tab.is_visible(
    "These houses only stretch to 105.5 cm. Add some, or make the banner taller."
  )
  expect tab.is_disabled("Stretch the street to fit")
  tab.type("Your wall's width in cm", "20")
  expect tab.is_visible(
    "These houses only shrink to 30.1 cm. Remove some, or make the banner lower."
  )
  for width in ["-3", "80.5", "wide"] {
    tab.type("Your wall's width in cm", width)
    expect tab.is_visible("Each size has to be a whole number from 5 to 5000.")
  }

  expect tab.is_enabled("Download SVG")
}

test "nothing is downloaded without a height" {
  tab = open_dialog()
  for height in ["", "0", "tall", "5001"] {
    tab.type("Height in cm", height)
    expect tab.is_disabled("Download SVG")
      and tab.is_visible("Each size has to be a whole number from 5 to 5000.")
  }
}

const wall = "Your wall's width in cm"

// What the stage says about the wall, and then what Export does.
fn said_of_fit(tab: BrowserTab) -> List<Text> {
  tab.texts(css(".fit")).filter(text => not text.is_empty())
}

fn open_for_wall(width: Str) -> BrowserTab {
  tab = open_tab("/")
  tab.click("Export")
  enter(tab, wall, width)
  tab
}

test "the stage and Export both say how the street fits the wall, and a misfit still exports" {
  set_time_limit(120s)
  tab = open_for_wall("")
  expect said_of_fit(tab) == []
  enter(tab, wall, "200")
  expect said_of_fit(tab) == ["40.2 cm too long for your wall", "40.2 cm too long for your wall"]
  enter(tab, wall, "600")
  expect said_of_fit(tab) == ["359.8 cm short of your wall", "359.8 cm short of your wall"]
  expect downloaded(tab).contains(`width="240.2cm" height="60cm"`)
  tab.click("Close")
  tab.click("Undo")
  expect said_of_fit(tab) == ["40.2 cm too long for your wall"]
  tab.click("Redo")
  tab.reload()
  expect said_of_fit(tab) == ["359.8 cm short of your wall"] and street_length(tab) == "90.50 m"
}

test "raising a roof leaves a stretched street short of the wall" {
  set_time_limit(120s)
  tab = open_for_wall("600")
  tab.click("Stretch the street to fit")
  expect said_of_fit(tab) == ["Fits your wall", "Fits your wall"]
  tab.click("Close")
  tab.click("Floors")
  tab.type("Height", "2400")
  expect said_of_fit(tab) == ["114.4 cm short of your wall"] and street_length(tab) == "235.60 m"
  tab.click("Export")
  expect tab.is_disabled("Stretch the street to fit")
}

test "the stage says how the street fits during a drag" {
  tab = open_dialog()
  enter(tab, wall, "50")
  tab.click("Close")
  expect said_of_fit(tab) == ["9.1 cm short of your wall"]
  tab.point_at("Right wall of house 1", 10.0, 100.0)
  tab.pointer_down()
  tab.point_at("Right wall of house 1", 50.0, 100.0)
  expect measure(tab) == "9.70 m" and said_of_fit(tab) == ["3.3 cm short of your wall"]
  tab.press("escape")
  expect said_of_fit(tab) == ["9.1 cm short of your wall"]
}
