import json
import test_tabs { css, open_tab }
import ../helpers { drawn, last_download, open_house, plain_house, widths }
import ../rules/street { Street }

with test_tabs

const unread_notice = "Your saved street couldn't be read, so this is the opening one."

test "a saved street that makes no sense gives way to the sample" {
  tab = open_tab("/")
  tab.store(:local, "street", `{"houses":[]}`)
  tab.reload()
  expect drawn(tab, "houses > g") == 8
}

test "the page says that it couldn't read the saved street, and keeps it while work goes on" {
  tab = open_tab("/")
  expect not tab.is_visible(unread_notice)
  tab.store(:local, "street", `{"houses":[]}`)
  tab.reload()
  expect tab.is_visible(unread_notice) and drawn(tab, "houses > g") == 8
  tab.click("Light: Night")
  tab.click("Download what was saved")
  expect last_download(tab, "street-unread.txt") == `{"houses":[]}`
    and tab.is_visible(unread_notice)
  tab.click("Dismiss")
  expect not tab.is_visible(unread_notice)
  tab.reload()
  expect tab.is_checked("Light: Night") and not tab.is_visible(unread_notice)
}

test "the notice is gone after Dismiss or a reload, unless a reload finds the same text" {
  tab = open_tab("/")
  tab.store(:local, "street", "junk")
  tab.reload()
  tab.press_in("Dismiss", "enter")
  tab.reload()
  expect tab.is_visible(unread_notice)
  is_dismissed = each(true, false)
  if is_dismissed { tab.click("Dismiss") }
  tab.click("New street")
  expect tab.is_visible(unread_notice) == not is_dismissed
  tab.reload()
  expect not tab.is_visible(unread_notice)
}

test "the notice fits a phone" {
  tab = open_tab("/")
  tab.resize(320, 700)
  tab.store(:local, "street", "junk")
  tab.reload()
  expect tab.is_visible(unread_notice) and not tab.overflows_horizontally(css("html"))
}

type Arrival = before_loading | from_another_tab | while_asleep

test "whatever is saved, and however it got there, no street vanishes without a word" {
  set_time_limit(120s)
  design = json.encode(Street { houses: [plain_house(2, 900)] })
  cases: List<(Text, Bool)> = [
    (design, true),
    (design.replace(`"age"`, `"weather":"rain","age"`), true),
    (design.replace(`"morning"`, `"dusk"`), false),
    (design.first_bytes(design.size - 1), false),
    ("", false),
    ("\u{feff} Café\r\n", false),
  ]

  (text, is_readable) = each(cases)
  tab = if each(true, false) { open_tab("/") } else { open_house(770) }
  before = widths(tab)
  arrival = each(Arrival.all)
  tab.store(:local, "street", text, is_heard: arrival == :from_another_tab)
  if arrival == :before_loading { tab.reload() }
  for light in ["Light: Night", "Light: Noon"] { tab.click(light) }
  expect tab.is_visible(unread_notice) == (not is_readable and arrival == :before_loading)
  if is_readable {
    expect widths(tab) == "900"
  } else if arrival == :before_loading {
    expect drawn(tab, "houses > g") == 8
    tab.click("Download what was saved")
    expect last_download(tab, "street-unread.txt") == text
  } else {
    expect widths(tab) == before and tab.stored(:local, "street.unread") == text
  }
}
