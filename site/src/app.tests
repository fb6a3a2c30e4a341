import test_tabs { css, open_tab, role }
import ./helpers {
  download_banner, drawn, enter, measure, open_house, open_street, plain_house, street_length,
}
import ./rules/street { Street }

with test_tabs

test "the first visit opens on a lively street, and counts what it draws" {
  tab = open_tab("/")
  (balconies, baskets) = (drawn(tab, "balcony"), drawn(tab, "basket"))
  expect balconies > 20 and baskets > 4 and drawn(tab, "balcony-door") == balconies
  expect drawn(tab, "houses > g") == 8
    and drawn(tab, "front-door") == 8
    and drawn(tab, "cornice") == 8
  expect drawn(tab, "shop") > 0 and drawn(tab, "shop text") == drawn(tab, "shop")
  lines = drawn(tab, "lines > g")
  expect tab.has_text(
    css(".summary"),
    " · {balconies} balconies · {lines} lines · {baskets} baskets",
  )
}

test "README.md's banner for a 600 cm wall comes out as it says" {
  set_time_limit(120s)
  tab = open_tab("/")
  expect street_length(tab) == "90.50 m"
  expect tab.is_visible("8 houses · 60 households · 53 balconies · 24 lines · 14 baskets")
  tab.click("Export")
  expect tab.is_visible("One continuous drawing, 240.2 cm wide and 60 cm high.")
  enter(tab, "Your wall's width in cm", "600")
  expect tab.texts(css("dialog .fit")) == ["359.8 cm short of your wall"]
  tab.click("Stretch the street to fit")
  expect tab.texts(css("dialog .fit")) == ["Fits your wall"]
  expect tab.is_visible("One continuous drawing, 600.0 cm wide and 60 cm high.")
  expect download_banner(tab).contains(`width="600.0cm" height="60cm"`)
  tab.click("Close")
  expect street_length(tab) == "235.60 m"
  expect tab.is_visible("8 houses · 166 households · 154 balconies · 62 lines · 30 baskets")
}

test "every tab of the dock fits a phone, where a finger can stretch a house" {
  set_time_limit(120s)
  tab = open_house(770)
  tab.resize(390, 800)
  for label in ["Floors", "Doors & cornices", "Windows", "Shops & paint", "Households", "Bays"] {
    tab.click(role(:tab, label))
    expect not tab.overflows_horizontally(css("html"))
  }

  tab.finger_down("Right wall of house 1", 10.0, 100.0)
  tab.finger_move("Right wall of house 1", 53.0, 100.0)
  tab.finger_up()
  expect measure(tab) == "10.00 m"
}

test "nothing that someone clicks or types breaks the page" {
  set_time_limit(300s)
  open_street(Street { houses: [plain_house(1, 770), plain_house(2, 500)] }).run_random_steps(80)
}
