import test_tabs { BrowserTab, css, open_tab }
import ../helpers { drawn, open_street, plain_house, three_baskets }
import ../rules/house { Apartment, Habits, House }
import ../rules/street { Street }

with test_tabs

// Two floors with one apartment each, whose households put nothing out.
fn bare_house(id: Int) -> House {
  var house = House { ..plain_house(id, 540), balconies: :nowhere, ground: :homes, alley: 300 }
  for level in 0..2 { house.choose_habits(Apartment { level, unit: 0 }, Habits {}) }
  house
}

// Selects the second apartment, which in a narrow house is the one upstairs.
fn open_second(street: Street) -> BrowserTab {
  tab = open_street(street)
  tab.click(css(".apartment:nth-child(2 of .apartment)"))
  tab
}

fn news(tab: BrowserTab) -> Text { tab.texts(css(".habits p")).join("") }

test "clicking an apartment introduces its household, whose habits show in the picture" {
  tab = open_second(Street { houses: [bare_house(1)], neighborliness: 0 })
  expect tab.value("Apartment") == "1" and news(tab) == ""
  expect drawn(tab, "shutters") + drawn(tab, "plants") + drawn(tab, "washing") == 0
  tab.click("Plants")
  tab.click("Washing")
  expect news(tab) == "They tend 2 troughs of flowers.It's on a line of their own."
  tab.click("Shutters")
  expect drawn(tab, "shutters") == 2 and drawn(tab, "plants") == 2 and drawn(tab, "washing") == 1
  tab.type("Apartment", "0")
  expect not tab.is_checked("Plants") and news(tab) == ""
}

test "a basket is taken in when a gallery is built under it, and the page says why" {
  tab = open_second(Street { houses: [bare_house(1)], neighborliness: 0 })
  tab.click("A basket")
  expect news(tab) == "It has a clear 8.90 m down to the sidewalk." and drawn(tab, "basket") == 1
  tab.click("Floors")
  tab.click("Balconies: Galleries")
  tab.click("Households")
  expect news(tab) == "It stays indoors, since it would hit a balcony."
    and drawn(tab, "basket") == 0
  tab.type("Apartment", "0")
  tab.click("Washing")
  expect news(tab) == "There's no route for a line, so it's on the railing."
}

test "a basket stays in for its neighbors and their poles, until one of them goes in" {
  tab = open_second(three_baskets(400))
  tab.type("Apartment", "2")
  expect news(tab) == "It stays indoors, since it would hit another basket or a pole or a neighbor."
  expect drawn(tab, "basket") == 2 and tab.texts(css(".summary"))[0].ends_with(" · 2 baskets")
  tab.type("Apartment", "0")
  tab.click("A basket")
  tab.type("Apartment", "2")
  expect news(tab) == "It has a clear 12.10 m down to the sidewalk." and drawn(tab, "basket") == 2
}

fn meet(tab: BrowserTab, house: Int, apartment: Str) {
  tab.click("Go to house {house}")
  nameplate = tab.texts(css("option")).first_where(it => it.starts_with("{apartment}: "))
  tab.type("Apartment", nameplate else panic("there's no such apartment"))
}

test "a basket that stays indoors names each kind of thing that it would hit" {
  set_time_limit(120s)
  (tab, basket_news) = (open_tab("/"), css(".habits p:last-child"))
  tab.click("Households")
  meet(tab, 2, "Floor 2, no. 3")
  expect tab.texts(basket_news) == [
    "It stays indoors, since it would hit a balcony or an awning or some plants or some washing.",
  ]

  meet(tab, 6, "Floor 2, no. 1")
  tab.click("A basket")
  expect tab.texts(basket_news)
    == ["It stays indoors, since it would hit some plants or some washing or some flags."]
}

test "friendly neighbors take the washing across their alley" {
  tab = open_second(Street { houses: [bare_house(5), bare_house(6)], neighborliness: 100 })
  expect drawn(tab, "bunting") == 2
  tab.click("Washing")
  expect news(tab) == "It's on a line to the next house."
  expect drawn(tab, "bunting") == 1 and drawn(tab, "washing") == 1
}

test "a household can be left to choose again" {
  tab = open_second(Street { houses: [bare_house(1)], neighborliness: 0 })
  tab.click("Let them choose again")
  expect news(tab) != "" and not tab.is_visible("Let them choose again")
}

test "when the selected apartment's floor goes, the first apartment stands in" {
  tab = open_second(Street { houses: [bare_house(1)], neighborliness: 0 })
  tab.press_in("Roof of house 1", "down")
  expect tab.count(css(".tab-page option")) == 1
  tab.click("Plants")
  expect drawn(tab, "plants") == 2
}

test "the diagram of routes marks each basket's way down" {
  tab = open_second(Street { houses: [bare_house(1)], neighborliness: 0 })
  tab.click("A basket")
  tab.click("Show routes")
  expect tab.attribute(css(".routes > :last-child"), "d") == "M250 0h40v890h-40z"
  tab.click("Show routes")
  expect drawn(tab, "routes") == 0
}

test "the diagram of routes marks a pole and whoever holds it as in the way" {
  tab = open_street(three_baskets(700))
  tab.click("Show routes")
  red = tab.attribute(css(".routes > :nth-child(2)"), "d") else panic("nothing is marked")

  // On floor 1, the pole reaches from 271 to 350, and someone stands at 229.
  expect red.contains("M268 509h91v64h-91z") and red.contains("M201 509h76v93h-76z")
}

test "next-door neighbors can share a line, and are listed by floor and number" {
  var house = House { ..bare_house(1), width: 1000 }
  for level in 0..2 {
    for unit in 0..2 {
      house.choose_habits(Apartment { level, unit }, Habits { washing: level == 0 })
    }
  }

  tab = open_second(Street { houses: [house], neighborliness: 100 })
  places = tab.texts(css(".tab-page option")).map(plate => copy plate.cut(':').0)
  expect places == ["Floor 1, no. 1", "Floor 1, no. 2", "Floor 2, no. 1", "Floor 2, no. 2"]
  expect news(tab) == "It's on a line shared with next door." and drawn(tab, "washing") == 1
}
