import test_tabs { BrowserTab, css }
import ../helpers { drawn, measure, open_house, open_street, plain_house }
import ../rules/house { House }
import ../rules/street { Street }

with test_tabs

fn ruler(tab: BrowserTab) -> Text { tab.texts(css(".ruler li")).join(" ") }
fn advice(tab: BrowserTab) -> Text { tab.texts(css(".ruler figcaption")).join("") }

test "the ruler adds up, and a bay arrives at the width that it promised" {
  tab = open_house(851)
  expect ruler(tab) == "50 250 250 250 51"
  expect advice(tab) == "3 bays and 2 margins make 851 cm. Another bay fits at 10.00 m."
  tab.type("Width", "990")
  expect ruler(tab) == "67 285 285 285 68"
  tab.type("Width", "1000")
  expect ruler(tab) == "40 230 230 230 230 40"
  tab.type("Width", "3000")
  expect advice(tab) == "12 bays and 2 margins make 3000 cm. No house is wide enough for another."
}

test "windows keep their size until the limit on bays is reached" {
  tab = open_house(770)
  pane = css(".sheet .houses > g > :nth-child(1 of .window) > :first-child")
  expect tab.attribute(pane, "d") == "M-11 0h122v166h-122z"
  tab.type("Width", "1170")
  expect tab.attribute(pane, "d") == "M-11 0h122v166h-122z"
  tab.type("Most bays", "3")
  expect tab.attribute(pane, "d") == "M-11 0h172v166h-172z"
  expect advice(tab).ends_with("That's the most bays it may have, so its windows stretch.")
}

test "a rhythm divides the house again, and undo puts the choice back" {
  tab = open_house(1320)
  tab.click("Rhythm: Alternating")
  expect ruler(tab) == "40 300 170 300 170 300 40"
  tab.click("Undo")
  expect tab.is_checked("Rhythm: Even") and not tab.is_checked("Rhythm: Alternating")
}

test "floors and balconies follow their rules" {
  tab = open_house(770)
  tab.click("Floors")
  tab.type("Height", "1680")
  expect tab.is_visible("3 upper floors, with 5 balconies.") and drawn(tab, "balcony") == 5
  tab.click("Floors: Low ceilings")
  tab.click("Balconies: Middle")
  expect tab.is_visible("4 upper floors, with 4 balconies.")
  expect drawn(tab, "balcony") == 4
    and drawn(tab, "balcony-door") == 4
    and drawn(tab, "window") == 8
}

test "the street's length stretches every house, and leaves the alley" {
  tab = open_street(Street {
    houses: [House { ..plain_house(5, 600), alley: 200 }, plain_house(6, 1200)],
  })

  expect tab.attribute("Street length", "aria-valuetext") == "20.00 m"
  tab.type("Street length", "2900")
  expect measure(tab) == "9.00 m"
  tab.type("Alley on the right", "0")
  expect tab.attribute("Street length", "aria-valuetext") == "27.00 m" and drawn(tab, "alley") == 0
  tab.click("Select house 2")
  expect measure(tab) == "18.00 m" and not tab.is_visible("Alley on the right")
}

test "neighborliness brings people and baskets out" {
  tab = open_house(3000)
  expect drawn(tab, "resident") == 0 and drawn(tab, "basket") == 0 and tab.is_visible("Strangers")
  tab.type("Neighborliness", "100")
  expect drawn(tab, "resident") > 5
    and drawn(tab, "basket") > 0
    and tab.is_visible("One big family")
}

test "the light changes the color of the walls" {
  tab = open_house(770)
  wall = css(".sheet .wall > :first-child")
  tab.click("Light: Noon")
  expect tab.attribute(wall, "fill") == "rgb(234,182,87)"
  tab.click("Light: Night")
  expect tab.attribute(wall, "fill") == "rgb(139,108,70)"
}

test "age only ever adds blemishes, and moves no balcony" {
  tab = open_house(2000)
  expect tab.is_visible("Freshly painted")
  expect drawn(tab, "blemish") + drawn(tab, "stains") + drawn(tab, "ivy") == 0
  tab.type("Age", "60")
  weathered = drawn(tab, "blemish")
  tab.type("Age", "100")
  expect 0 < weathered < drawn(tab, "blemish") and drawn(tab, "ivy") == 1
  expect tab.is_visible("Crumbling") and drawn(tab, "balcony") == 8
}
