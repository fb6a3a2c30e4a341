import test_tabs { BrowserTab, open_tab }
import ../helpers { measure, widths }
import ../rules/design_file
import ../rules/sample

with test_tabs

fn last_design(tab: BrowserTab) -> Text {
  file = tab.downloads().last() else panic("nothing was downloaded")
  expect file.name == "street-of-balconies.json"
  file.text()
}

test "the saved file has the street as it's shown, and saving isn't a step to undo" {
  tab = open_tab("/")
  tab.type("Width", "2000")
  tab.click("Light: Night")
  tab.click("Light: Noon")
  tab.click("Undo")
  stored = tab.stored(:local, "street")
  tab.click("Save design")
  var expected = sample.street()
  (expected.houses[1].width, expected.light) = (2000, :night)
  expect tab.downloads().size == 1 and design_file.parse(last_design(tab)) == expected
  expect tab.stored(:local, "street") == stored and tab.is_enabled("Redo")
  for _ in 0..2 { tab.click("Undo") }
  expect measure(tab) == "13.60 m" and tab.is_disabled("Undo")
}

test "one click on New street doesn't destroy work that's in no file" {
  tab = open_tab("/")
  tab.type("Width", "2000")
  tab.click("New street")
  tab.reload()
  expect widths(tab) == "820 2000 800 1260 1090 600 1180 860"
}
