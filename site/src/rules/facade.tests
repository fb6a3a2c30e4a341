import ./house { Balconies }
import ./luck { Luck }

// Five even bays and three even floors, with nothing to spare.
fn five_by_three(balconies: Balconies) -> House {
  House { id: 1, luck: Luck { seed: 1 }, width: 1230, height: 1460, balconies }
}

// A row for each floor, from the lowest up, with B for a balcony.
fn picture(balconies: Balconies) -> Text {
  marks = Facade(five_by_three(balconies)).cells
    .map(cell => if cell.opening == :door { "B" } else { "." })
  marks.chunks(5).map(row => row.join("")).join(" ")
}

test "each rule puts its balconies in their places" {
  expect picture(:everywhere) == "BBBBB BBBBB BBBBB"
  expect picture(:middle) == "..B.. ..B.. ..B.."
  expect picture(:checkered) == "B.B.B .B.B. B.B.B"
  expect picture(:galleries) == "BBBBB ..... BBBBB"
  expect picture(:nowhere) == "..... ..... ....."
}

test "a window has a sill, and a door comes down to its balcony" {
  cells = Facade(five_by_three(:checkered)).cells
  expect cells[0].frame == Box { left: 105, bottom: 420, right: 205, top: 665 }
  expect cells[0].balcony == Box { left: 73, bottom: 375, right: 237, top: 520 }
  expect cells[1].frame == Box { left: 335, bottom: 510, right: 435, top: 665 }
}

test "the stretches of a gallery meet" {
  cells = Facade(five_by_three(:galleries)).cells
  expect cells[0].balcony?.right == 270 and cells[1].balcony?.left == 270
}

test "every bay of every floor has a cell, and no two openings overlap" (house: House) {
  facade = Facade(house)
  expect facade.cells.size == facade.bays.all.size * facade.floors.upper.size
  for at, cell in facade.cells {
    expect not facade.cells[..at].any(other => other.frame.overlaps(cell.frame))
  }
}
