import test_tabs { BrowserTab, css }
import ../helpers { drawn, open_street, plain_house }
import ../rules/street { Street }

with test_tabs

fn open_two_houses() -> BrowserTab {
  open_street(Street { houses: [plain_house(5, 1230), plain_house(6, 1230)] })
}

// The paths of the first such figure in one of the houses.
fn paths(tab: BrowserTab, house: Int, figure: Str) -> List<Text?> {
  group = ".sheet :nth-child({house} of :has(> .{figure})) > :nth-child(1 of .{figure})"
  List.filled_by(
    tab.count(css("{group} > path")),
    at => tab.attribute(css("{group} > :nth-child({at + 1})"), "d"),
  )
}

test "swapping a part redraws it on the selected house, and on no other" {
  set_time_limit(120s)
  (choice, figure) = each(
    ("Door: Portico", "front-door"),
    ("Cornice: Mansard", "cornice"),
    ("Windows: Arched", "window"),
  )
  tab = open_two_houses()
  (first, second) = (paths(tab, 1, figure), paths(tab, 2, figure))
  tab.click("Select house 2")
  tab.click(if figure == "window" { "Windows" } else { "Doors & cornices" })
  tab.click(choice)
  expect paths(tab, 1, figure) == first and paths(tab, 2, figure) != second
  tab.click("Select house 1")
  expect not tab.is_checked(choice)
}

test "the ground floor can have shops, an arcade or homes" {
  tab = open_two_houses()
  signs = css(".sheet .houses > :first-child text")
  tab.click("Shops & paint")
  tab.type("First shop", "Café")
  expect tab.texts(signs) == ["CAFÉ", "BOOKS"] and drawn(tab, "awning") == 4
  tab.click("Ground floor: Arcade")
  expect tab.texts(signs) == ["CAFÉ", "BOOKS", "FRUIT", "TAILOR"] and drawn(tab, "awning") == 2
  tab.click("Ground floor: Homes")
  expect drawn(tab, "room") == 4 and not tab.is_visible("First shop")
}

test "railings and paint change on the selected house" {
  tab = open_two_houses()
  tab.click("Light: Noon")
  tab.click("Windows")
  tab.click("Railings: Timber")

  // Each house has five balconies, and only timber is drawn in the color of wood.
  expect tab.count(css(`.sheet .balcony > [fill="rgb(154,106,67)"]`)) == 5
  tab.click("Shops & paint")
  tab.click("Paint: Sky")
  expect tab.attribute(css(".sheet .houses > :first-child .wall > :first-child"), "fill")
    == "rgb(162,194,223)"
  expect tab.attribute(css(".sheet .houses > :last-child .wall > :first-child"), "fill")
    == "rgb(234,182,87)"
}
