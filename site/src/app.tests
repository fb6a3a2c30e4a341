import test_tabs { css, open_tab, role }
import ./helpers { drawn, measure, open_house, open_street, plain_house }
import ./rules/street { Street }

with test_tabs

test "the first visit opens on a lively street, and counts what it draws" {
  tab = open_tab("/")
  (balconies, baskets) = (drawn(tab, "balcony"), drawn(tab, "basket"))
  expect balconies > 20 and baskets > 4 and drawn(tab, "balcony-door") == balconies
  expect drawn(tab, "houses > g") == 8
    and drawn(tab, "front-door") == 8
    and drawn(tab, "cornice") == 8
  expect drawn(tab, "shop") > 0 and drawn(tab, "shop text") == drawn(tab, "shop")
  lines = drawn(tab, "lines > g")
  expect tab.has_text(
    css(".summary"),
    " · {balconies} balconies · {lines} lines · {baskets} baskets",
  )
}

test "every tab of the dock fits a phone, where a finger can stretch a house" {
  set_time_limit(120s)
  tab = open_house(770)
  tab.resize(390, 800)
  for label in ["Floors", "Doors & cornices", "Windows", "Shops & paint", "Households", "Bays"] {
    tab.click(role(:tab, label))
    expect not tab.overflows_horizontally(css("html"))
  }

  tab.finger_down("Right wall of house 1", 10.0, 100.0)
  tab.finger_move("Right wall of house 1", 53.0, 100.0)
  tab.finger_up()
  expect measure(tab) == "10.00 m"
}

test "nothing that someone clicks or types breaks the page" {
  set_time_limit(300s)
  open_street(Street { houses: [plain_house(1, 770), plain_house(2, 500)] }).run_random_steps(80)
}
