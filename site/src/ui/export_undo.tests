// Undo and Redo while Export is open.
import test_tabs { BrowserTab, css, wait }
import ../helpers { download_banner, drawn, enter, entries, in_browser, open_for_wall, open_house }
import ../rules/street { Street }
import ./size_fields { Field }

with test_tabs

const wall = Field.wall.label
const bleed = Field.bleed.label

test "Ctrl+Z takes back a fill and no size, and Ctrl+Shift+Z brings back the same houses" {
  set_time_limit(120s)
  tab = open_for_wall("600")
  enter(tab, bleed, "20")
  tab.click("Fill with houses")
  filled = in_browser(tab)
  expect filled.length() == 23560
  tab.press("ctrl+z")
  expect drawn(tab, "houses > g") == 8 and tab.value(wall) == "600" and tab.value(bleed) == "20"
  expect tab.texts(css("dialog .fit")) == ["359.8 cm short of your wall"]
  expect download_banner(tab).contains(`width="244.2cm" height="64.0cm"`)
  tab.press("ctrl+shift+z")
  expect in_browser(tab) == filled
    and download_banner(tab).contains(`width="604.0cm" height="64.0cm"`)
}

test "Undo and Redo go on working in Export when they disable the button that has the focus" {
  set_time_limit(120s)
  tab = open_for_wall("300")

  // Measuring moves the test to Chromium, which takes the focus from a disabled button.
  expect not tab.overflows_horizontally(css("dialog"))
  tab.click("Stretch the street to fit")
  expect in_browser(tab).length() == 11460
  for (keys, length, width) in [
    ("ctrl+z", 9050, "300"),
    ("ctrl+z", 9050, ""),
    ("ctrl+z", 9050, ""),
    ("ctrl+shift+z", 9050, "300"),
    ("ctrl+shift+z", 11460, "300"),
  ] {
    tab.press(keys)
    wait(100ms)
    expect in_browser(tab).length() == length and tab.value(wall) == width
  }
}

test "Ctrl+Z in an unfinished or invalid entry only puts back the design's size" {
  set_time_limit(120s)
  tab = open_for_wall("600")
  enter(tab, bleed, "20")
  tab.type(bleed, each("35", "99"))
  tab.press("ctrl+z")
  expect tab.value(bleed) == "20" and tab.value(wall) == "600"
  expect tab.count(css("[aria-invalid=true]")) == 0 and tab.is_enabled("Download SVG")
  tab.press("ctrl+z")
  expect tab.value(bleed) == "" and tab.value(wall) == "600"
  tab.press("ctrl+shift+z")
  expect tab.value(bleed) == "20"
  tab.click("Close")
  tab.reload()
  tab.click("Export")
  expect tab.value(wall) == "600" and tab.value(bleed) == "20"
}

// Makes a step of each kind in Export, and gives the design as it was at first and after each.
fn work_in_export(tab: BrowserTab) -> List<Street> {
  tab.click("Export")
  var designs: List<Street> = [in_browser(tab)]
  for (control, entry) in [
    ("Height in cm", "80"),
    ("Your wall's width in cm", "70"),
    ("Stretch the street to fit", ""),
    ("Widest panel in cm", "40"),
    ("Your wall's width in cm", "100"),
    ("Fill with houses", ""),
    ("Bleed in mm", "20"),
  ] {
    if entry.is_empty() { tab.click(control) } else { enter(tab, control, entry) }
    designs.push(in_browser(tab))
  }

  designs
}

fn expect_design(tab: BrowserTab, design: Street) {
  sizes = design.sizes
  expected: List<Int?> = [sizes.height, sizes.wall, sizes.widest_panel, sizes.bleed]
  expect in_browser(tab) == design
  expect entries(tab) == expected.map(size => size.map(it => "{it}") else "")
  expect tab.attribute(css("dialog svg[role=img]"), "viewBox")
    == tab.attribute(css(".sheet > svg"), "viewBox")
}

test "wherever the focus is in Export, Undo and Redo go through whole designs, one step at a time" {
  set_time_limit(300s)
  (tab, command) = (open_house(770), each("ctrl", "meta"))
  designs = work_in_export(tab)

  // Measuring moves the test to Chromium, whose fields have an undo of their own.
  expect not tab.overflows_horizontally(css("dialog"))

  // Along the way, Stretch is disabled and the panel's button is removed.
  others = [
    "Stretch the street to fit",
    "Download panel 1 of 3",
    "Close",
    "Download SVG",
    css("#export-fit"),
    "The whole banner",
  ]
  for target in Field.all.map(it => Text(it.label)) + others.map(it => Text(it)) {
    tab.focus(target)
    for at in reverse 0..designs.size - 1 {
      tab.press("{command}+z")
      wait(50ms)
      expect_design(tab, designs[at])
    }

    for design in designs[1..] {
      tab.press("{command}+shift+z")
      expect_design(tab, design)
    }
  }
}

test "Ctrl+Z in any field drops its entry, and costs no step to undo or redo" {
  set_time_limit(300s)
  tab = open_house(770)
  designs = work_in_export(tab)
  tab.press("ctrl+z")
  for field in Field.all {
    for (entry, is_entered) in [("45", false), ("", false), ("wide", false), ("wide", true)] {
      tab.type(field.label, "4")
      tab.type(field.label, entry)
      if is_entered { tab.press("enter") }
      tab.press("ctrl+z")
      expect_design(tab, designs[6])
    }
  }

  tab.press("ctrl+shift+z")
  expect_design(tab, designs[7])
}

test "an invalid entry outlasts Undo and Redo elsewhere, unless they change its size" {
  set_time_limit(120s)
  tab = open_house(770)
  designs = work_in_export(tab)
  for field in [Field.height, :bleed] { enter(tab, field.label, "wide") }
  tab.press_in("Close", "ctrl+z")
  expect in_browser(tab) == designs[6] and entries(tab) == ["wide", "100", "40", ""]
  tab.type("Bleed in mm", "35")
  tab.press("ctrl+shift+z")
  expect in_browser(tab) == designs[7] and entries(tab) == ["wide", "100", "40", "20"]
}

test "Undo and Redo work in Export while nothing has the focus" {
  set_time_limit(120s)
  tab = open_house(770)
  designs = work_in_export(tab)
  expect not tab.overflows_horizontally(css("dialog"))

  // This is how a test takes the focus away, as putting away a tablet's keyboard does.
  tab.paste(css("dialog h2"), "")
  expect tab.count(css(":focus")) == 0
  for (keys, at) in [("ctrl+z", 6), ("ctrl+z", 5), ("ctrl+shift+z", 6)] {
    tab.press(keys)
    expect_design(tab, designs[at])
  }
}
