import codec
import sha256
import test_tabs { BrowserTab, css, open_tab, wait }
import ../helpers { banner_name, download_banner, enter, last_download, open_street }
import ../rules/sample
import ../rules/street { Street }

with test_tabs

const too_many = "That would take more than 50 panels. Allow wider ones, or make the banner lower."

fn open_export(street: Street, height: Str, widest: Str) -> BrowserTab {
  tab = open_street(street)
  tab.click("Export")
  enter(tab, "Height in cm", height)
  enter(tab, "Widest panel in cm", widest)
  tab
}

fn listed(tab: BrowserTab) -> List<Text> { tab.texts(css(".panel-list :is(b, small)")) }

fn download_panel(tab: BrowserTab, number: Int, count: Int) -> Text {
  tab.press_in("Download panel {number} of {count}", "enter")
  last_download(tab, "street-of-balconies-{number}-of-{count}.svg")
}

// The value of the first attribute that has this name.
fn first(svg: Str, name: Str) -> Text {
  (svg.cut_text(" {name}=\"").1 else panic("there's no {name}")).cut('"').0
}

fn number_in(svg: Str, name: Str) -> F64 {
  first(svg, name).replace("cm", "").to_float() else panic("{name} isn't a number")
}

fn view_box(svg: Str) -> List<F64> {
  first(svg, "viewBox").split(' ').list().map(it => it.to_float() else panic("not a number"))
}

// Where a panel's four edges are on the whole file's paper, in centimeters from its top left. SVG
// centers a viewBox on its paper, at the largest scale that fits.
fn place_on(whole: Str, panel: Str) -> List<Text> {
  (width, height) = (number_in(whole, "width"), number_in(whole, "height"))
  (outer, inner) = (view_box(whole), view_box(panel))
  scale = min(width / outer[2], height / outer[3])
  left = width / 2.0 + (inner[0] - outer[0] - outer[2] / 2.0) * scale
  top = height / 2.0 + (inner[1] - outer[1] - outer[3] / 2.0) * scale
  [left, left + inner[2] * scale, top, top + inner[3] * scale].map(it => it.abs().to_fixed(3))
}

// All that comes after the page's size and its clip.
fn drawing(svg: Str) -> Text { svg.cut_text("</clipPath>").1 else panic("there's no clip") }

test "a seam moves off people and baskets, and each panel's file is its part of the whole one" {
  set_time_limit(120s)
  tab = open_export(sample.street(), "80", "")
  whole = download_banner(tab)
  expect listed(tab) == [] and first(whole, "width") == "320.3cm"
  enter(tab, "Widest panel in cm", "130")
  expect listed(tab) == [
    "Panel 1: 123.0 cm wide",
    "Its seam is at 121 cm.",
    "Panel 2: 130.0 cm wide",
    "Its seam is at 249 cm.",
    "Panel 3: 71.3 cm wide",
  ]

  parts = [
    ("123.0cm", "0.000", "123.000"), ("130.0cm", "121.000", "251.000"),
    ("71.3cm", "249.000", "320.300"),
  ]
  for at, (width, left, right) in parts {
    svg = download_panel(tab, at + 1, 3)
    expect first(svg, "width") == width and first(svg, "height") == "80cm"
    expect place_on(whole, svg) == [left, right, "0.000", "80.000"]
    expect drawing(svg) == drawing(whole)
  }

  tab.press_in("Download SVG", "enter")
  expect last_download(tab, banner_name) == whole
}

test "the panels have the bleed on the banner's outer edges, and their seams stay" {
  set_time_limit(120s)
  tab = open_export(sample.street(), "80", "130")
  enter(tab, "Bleed in mm", "30")
  expect listed(tab) == [
    "Panel 1: 126.0 cm wide",
    "Its seam is at 121 cm.",
    "Panel 2: 130.0 cm wide",
    "Its seam is at 249 cm.",
    "Panel 3: 74.3 cm wide",
  ]

  // The whole file's paper begins 3 cm left of the banner.
  whole = download_banner(tab)
  parts = [
    ("126.0cm", "0.000", "126.000"), ("130.0cm", "124.000", "254.000"),
    ("74.3cm", "252.000", "326.300"),
  ]
  for at, (width, left, right) in parts {
    svg = download_panel(tab, at + 1, 3)
    expect first(svg, "width") == width and first(svg, "height") == "86.0cm"
    expect place_on(whole, svg) == [left, right, "0.000", "86.000"]
    expect drawing(svg) == drawing(whole)
  }
}

test "a lone panel has the bleed all round, and is divided if that makes it too wide" {
  set_time_limit(120s)
  tab = open_export(sample.street(), "80", "400")
  enter(tab, "Bleed in mm", "50")
  expect listed(tab) == ["Panel 1: 330.3 cm wide"]
  svg = download_panel(tab, 1, 1)
  expect first(svg, "width") == "330.3cm" and first(svg, "height") == "90.0cm"
  enter(tab, "Widest panel in cm", "330")
  expect listed(tab)
    == ["Panel 1: 317.0 cm wide", "Its seam is at 310 cm.", "Panel 2: 15.3 cm wide"]
}

// Any change to the artwork will change these sums.
test "with a bleed of 0 or none, the panels' files are just these bytes" {
  set_time_limit(120s)
  tab = open_export(sample.street(), "60", "130")
  enter(tab, "Bleed in mm", each("0", ""))
  files = [1, 2].map(number => download_panel(tab, number, 2))
  expect files.map(svg => codec.hex(sha256.sha256(svg))) == [
    "934254e602a00de2177e25c370c875107720220ec3ad0a10c1243e8329ebc7c8",
    "528bc4cec0458d0a3c27547e6335fde1e0d4191793bb8e90e2bca98e2d7fc574",
  ]
}

// Any change to the artwork will change these sums.
test "with a bleed, the whole file and the panels' files are just these bytes" {
  set_time_limit(120s)
  tab = open_tab("/")
  tab.click("Light: Night")
  tab.click("Export")
  enter(tab, "Height in cm", "80")
  enter(tab, "Widest panel in cm", "130")
  enter(tab, "Bleed in mm", "30")
  whole = download_banner(tab)
  parts = [1, 2, 3].map(number => download_panel(tab, number, 3))
  expect first(whole, "width") == "326.3cm" and first(whole, "height") == "86.0cm"
  expect parts.map(svg => first(svg, "width")) == ["126.0cm", "130.0cm", "74.3cm"]
  expect ([whole] + parts).map(svg => codec.hex(sha256.sha256(svg))) == [
    "39be4d7a0b8280186bb465e69ad09bf0f956e9e5c54753e47a9273d156f04a11",
    "fa8ce68fbe5537758049b11defdd02f9f787476ad6f80130c6426c31f51d5c08",
    "72db4142005bc8bac087e3ce20ecade67a148f774461e2b9d27e54a3a2a26459",
    "d9c620027b15f18160213463bd9956d646813e2bd504e2c5fc4b78a44c4b4d6e",
  ]
}

test "the panels make up the whole file at any height, and their clips hide none of it" {
  set_time_limit(120s)
  height = each(9, 10, 11, 12)
  tab = open_export(sample.street(), "{height}", "30")
  whole = download_banner(tab)
  one = download_panel(tab, 1, 2)
  two = download_panel(tab, 2, 2)
  seam = listed(tab)[1].words().list().filter_map(word => word.to_int())[0]
  expect place_on(whole, one) == ["0.000", "{seam + 2}.000", "0.000", "{height}.000"]
  expect place_on(whole, two)[..2] == ["{seam}.000", first(whole, "width").replace("cm", "00")]
  for svg in [one, two] {
    (window, clip) = (view_box(svg), svg.cut_text("<clipPath").1 else panic("there's no clip"))
    (x, width) = (number_in(clip, "x"), number_in(clip, "width"))
    expect 0.0 <= max(window[0], -320.0) - x < 1.0
    expect -0.001 <= x + width - min(window[0] + window[2], 9370.0) < 1.0
  }
}

test "a banner that fits is one panel, the last is never a sliver, and too many are refused" {
  set_time_limit(120s)
  tab = open_export(sample.street(), "80", "321")
  expect listed(tab) == ["Panel 1: 320.3 cm wide"]
  enter(tab, "Widest panel in cm", "320")
  expect listed(tab)
    == ["Panel 1: 312.0 cm wide", "Its seam is at 310 cm.", "Panel 2: 10.3 cm wide"]
  expect not tab.is_visible(too_many)
  enter(tab, "Height in cm", "500")
  enter(tab, "Widest panel in cm", "30")
  expect listed(tab) == [] and tab.is_visible(too_many)
  expect first(download_banner(tab), "width") == "2002.1cm"
}

test "a seam with nowhere to move stays, and the list says what it cuts" {
  tab = open_export(Street { ..sample.street(), houses: sample.street().houses[..1] }, "700", "85")
  expect tab.is_visible("One continuous drawing, 489.0 cm wide and 700 cm high.")
  expect listed(tab) == [
    "Panel 1: 85.0 cm wide",
    "Its seam is at 83 cm.",
    "Panel 2: 85.0 cm wide",
    "Its seam at 166 cm cuts a person.",
    "Panel 3: 85.0 cm wide",
    "Its seam is at 249 cm.",
    "Panel 4: 85.0 cm wide",
    "Its seam at 332 cm cuts a person.",
    "Panel 5: 85.0 cm wide",
    "Its seam is at 415 cm.",
    "Panel 6: 74.0 cm wide",
  ]
}

test "no panel is downloaded while its height, its width or its bleed is invalid" {
  tab = open_export(Street { ..sample.street(), houses: sample.street().houses[..1] }, "60", "100")
  expect tab.is_enabled("Download panel 1 of 1")
  (field, entry) = each(("Height in cm", "4"), ("Widest panel in cm", "4"), ("Bleed in mm", "51"))
  tab.type(field, entry)
  expect tab.is_disabled("Download panel 1 of 1")
}

test "the preview marks each seam where it is" {
  set_time_limit(120s)
  tab = open_export(sample.street(), "80", "130")
  enter(tab, "Bleed in mm", each("", "30"))
  picture = tab.bounding_box(css("dialog svg[role=img]"))
  marks = tab.bounding_boxes(css(".seam"))
  places = marks.map(mark => (mark.x + mark.width / 2.0 - picture.x) / picture.width * 320.3)
  expect places.map(place => place.to_fixed(1)) == ["121.0", "249.0"]
  enter(tab, "Widest panel in cm", "")
  expect tab.count(css(".seam")) == 0
}

test "the zoom buttons are clear of the picture, and all of Export can be reached on a phone" {
  set_time_limit(120s)
  tab = open_export(sample.street(), "80", "40")
  (width, height) = each((320, 640), (1280, 830))
  tab.resize(width, height)
  enter(tab, "Your wall's width in cm", "5000")
  picture = tab.bounding_box(css("dialog svg[role=img]"))
  expect not tab.bounding_boxes(css("dialog button")).any(button => button.overlaps(picture))
  expect not tab.overflows_horizontally(css("dialog"))
  count = tab.count(css(".panel-list li"))
  tab.focus("Bleed in mm")
  for number in 1..=count {
    tab.press("tab")
    button = "Download panel {number} of {count}"
    expect tab.is_focused(button)
    expect not tab.bounding_box(button).overlaps(tab.bounding_box(css("dialog footer")))
  }

  tab.tap("Download panel {count} of {count}")
  expect tab.downloads().map(file => file.name) == ["street-of-balconies-{count}-of-{count}.svg"]
  tab.tap("Close")
  expect count >= 9 and tab.count(css("dialog")) == 0
}

// Whether all of a button is within the dialog, just as that's scrolled now.
fn is_in_view(tab: BrowserTab, button: Str, screen_height: Int) -> Bool {
  (box, dialog) = (tab.bounding_box(button), tab.bounding_box(css("dialog")))
  dialog.y <= box.y and box.y + box.height <= min(dialog.y + dialog.height, F64(screen_height))
}

test "on a phone, Close and Download SVG stay in view while the panels scroll" {
  set_time_limit(300s)
  tab = open_export(sample.street(), "60", "130")
  (width, height) = each((390, 800), (800, 390))
  tab.resize(width, height)
  enter(tab, "Your wall's width in cm", "600")
  tab.press_in("Fill with houses", "enter")
  tab.press("escape")
  tab.press_in("Export", "enter")
  expect is_in_view(tab, "Close", height) and is_in_view(tab, "Download SVG", height)

  // There's more than fits: the last panel is behind the footer, or below it.
  expect tab.bounding_box("Download panel 5 of 5").y > tab.bounding_box(css("dialog footer")).y
  for number in 1..=5 {
    button = "Download panel {number} of 5"
    tab.focus(button)
    expect [button, "Close", "Download SVG"].all(it => is_in_view(tab, it, height))
    expect not tab.bounding_box(button).overlaps(tab.bounding_box(css("dialog footer")))

    // Scrolling may bring it to where the last one was, and a quick tap there would count as
    // double.
    wait(1s)
    tab.tap(button)
    expect tab.downloads().map(file => file.name)[number - 1..]
      == ["street-of-balconies-{number}-of-5.svg"]
  }
}
