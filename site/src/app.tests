import test_tabs { css, open_tab, role }
import ./helpers { drawn, measure, open_house, open_street, plain_house, widths }
import ./rules/street { Street }

with test_tabs

test "the first visit opens on a lively street, and counts what it draws" {
  tab = open_tab("/")
  (balconies, baskets) = (drawn(tab, "balcony"), drawn(tab, "basket"))
  expect balconies > 20 and baskets > 4 and drawn(tab, "balcony-door") == balconies
  expect drawn(tab, "houses > g") == 8
    and drawn(tab, "front-door") == 8
    and drawn(tab, "cornice") == 8
  expect drawn(tab, "shop") > 0 and drawn(tab, "shop text") == drawn(tab, "shop")
  lines = drawn(tab, "lines > g")
  expect tab.has_text(
    css(".summary"),
    " · {balconies} balconies · {lines} lines · {baskets} baskets",
  )
}

test "dragging a wall adds a bay, and is one step to undo" {
  tab = open_house(770)
  expect tab.has_text(css(".summary"), "1 house · 4 households · 3 balconies")
  wall = tab.bounding_box("Right wall of house 1")
  tab.point_at("Right wall of house 1", 10.0, 100.0)
  tab.pointer_down()
  for distance in [20.0, 46.0] {
    tab.point_at(css("body"), wall.x + 10.0 + distance, wall.y + 100.0)
  }

  tab.pointer_up()
  expect measure(tab) == "10.00 m" and drawn(tab, "window") == 4 and drawn(tab, "balcony") == 4
  tab.click("Undo")
  expect measure(tab) == "7.70 m" and drawn(tab, "window") == 3 and tab.is_disabled("Undo")
  tab.press("ctrl+shift+z")
  expect measure(tab) == "10.00 m" and tab.is_disabled("Redo")
}

test "Escape calls off a drag, and leaves nothing to undo" {
  tab = open_house(770)
  tab.point_at("Right wall of house 1", 10.0, 100.0)
  tab.pointer_down()
  tab.point_at("Right wall of house 1", 50.0, 100.0)
  expect measure(tab) == "9.70 m"
  tab.press("escape")
  tab.pointer_up()
  expect measure(tab) == "7.70 m" and tab.is_disabled("Undo")
}

test "the keys move a wall and a roof, as far as their limits" {
  tab = open_house(770)
  tab.press_in("Right wall of house 1", "right")
  expect measure(tab) == "8.50 m"
  for _ in 0..7 { tab.press("left") }
  expect measure(tab) == "4.00 m" and drawn(tab, "window") + drawn(tab, "balcony") == 2
  for _ in 0..4 { tab.press_in("Roof of house 1", "up") }
  expect drawn(tab, "window") + drawn(tab, "balcony") == 3
}

test "every panel fits a phone, where a finger can stretch a house" {
  set_time_limit(120s)
  tab = open_house(770)
  tab.resize(390, 800)
  for panel in ["Floors", "Doors & cornices", "Windows", "Shops & paint", "Households", "Bays"] {
    tab.click(role(:tab, panel))
    expect not tab.overflows_horizontally(css("html"))
  }

  tab.finger_down("Right wall of house 1", 10.0, 100.0)
  tab.finger_move("Right wall of house 1", 53.0, 100.0)
  tab.finger_up()
  expect measure(tab) == "10.00 m"
}

test "a wall that's being dragged stays its own house's, when a second finger picks another" {
  tab = open_street(Street { houses: [plain_house(5, 770), plain_house(6, 2000)] })
  tab.finger_down("Right wall of house 1", 10.0, 100.0)
  tab.finger_down("Right wall of house 2", 10.0, 100.0, finger: 2)
  tab.finger_move("Right wall of house 1", 30.0, 100.0)
  tab.finger_up()
  tab.finger_up(finger: 2)
  expect widths(tab) == "870 2000"
}

test "a drag and whatever is done during it both take effect, each on its own house" {
  set_time_limit(120s)
  tab = open_street(Street { houses: [plain_house(5, 770), plain_house(6, 2000)] })
  wall = tab.bounding_box("Right wall of house 1")
  tab.finger_down("Right wall of house 1", 10.0, 100.0)
  tab.finger_move(css("body"), wall.x + 20.0, wall.y + 100.0)
  (meanwhile, expected) = each(
    ("Go to house 2", "870 2000"),
    ("Duplicate", "870 820 2000"),
    ("Remove", "2000"),
    ("Right wall of house 2", "870 2100"),
  )
  is_second_drag = meanwhile == "Right wall of house 2"
  if is_second_drag {
    tab.finger_down(meanwhile, 10.0, 100.0, finger: 2)
    tab.finger_move(meanwhile, 30.0, 100.0, finger: 2)
  } else {
    tab.press_in(meanwhile, "enter")
  }

  tab.finger_move(css("body"), wall.x + 30.0, wall.y + 100.0)
  tab.finger_up()
  if is_second_drag { tab.finger_up(finger: 2) }
  expect widths(tab) == expected
}

test "nothing that someone clicks or types breaks the page" {
  set_time_limit(300s)
  open_street(Street { houses: [plain_house(1, 770), plain_house(2, 500)] }).run_random_steps(80)
}
