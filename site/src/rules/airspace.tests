const owner = Address { house: 1, apartment: Apartment { level: 0, unit: 0 } }
const neighbor = Address { house: 1, apartment: Apartment { level: 1, unit: 0 } }

fn awning(left: Int) -> Fixture {
  Fixture { thing: :awning(:cafe), box: Box { left, bottom: 230, right: left + 200, top: 300 } }
}

fn person(home: Address, x: Int, y: Int) -> Resident {
  (feet, hand) = (Point { x, y }, Point { x, y: y + 100 })
  Resident { home, feet, hand, opening: :window, luck: Luck { seed: 1 } }
}

fn basket(x: Int) -> Way {
  (hand, hook) = (Point { x, y: 900 }, Point { x, y: 800 })
  Way {
    basket: Basket { owner, bay: 0, hand, hook, height: 600 },
    holder: Resident { ..person(owner, x, 780), hand },
  }
}

// A neighbor lower down, who stands at 60 and has a pole from 100 to 200.
fn pole() -> Way {
  (hand, hook) = (Point { x: 100, y: 522 }, Point { x: 200, y: 550 })
  Way {
    basket: Basket { owner: neighbor, bay: 0, hand, hook, height: 300 },
    holder: Resident { ..person(neighbor, 60, 400), hand },
  }
}

fn line(left: Int, y: Int) -> Line {
  Line {
    from: Point { x: left, y },
    to: Point { x: left + 320, y },
    luck: Luck { seed: 1 },
    users: [],
  }
}

test "a basket needs the whole way down, even if it stops above the awning" {
  var air = Airspace([awning(100)])
  expect not air.lower(basket(200)) and not air.lower(basket(81)) and not air.lower(basket(319))
  expect air.lower(basket(80)) and air.lower(basket(320))
}

test "two baskets can't share a way down" {
  var air = Airspace([])
  expect air.lower(basket(0)) and not air.lower(basket(39)) and air.lower(basket(40))
}

test "a basket keeps clear of a pole and whoever holds it, whichever was there first" {
  (x, fits) = each((12, true), (13, false), (60, false), (140, false), (240, true))
  (first, second) = each((pole(), basket(x)), (basket(x), pole()))
  var air = Airspace([], residents: [person(neighbor, -500, 400)])
  expect air.lower(first) and air.lower(second) == fits
}

test "someone who's looking out blocks a basket, unless it's theirs or they've moved" {
  var air = Airspace([], residents: [person(neighbor, 500, 400), person(owner, 900, 400)])
  expect not air.has_room_for(basket(453)) and not air.has_room_for(basket(547))
  expect air.has_room_for(basket(452)) and air.has_room_for(basket(548))
  expect air.has_room_for(basket(900))
  expect air.lower(pole()) and air.lower(basket(500))
}

test "people are in the way of no washing" {
  var air = Airspace([], residents: [person(neighbor, 100, 400)])
  expect air.string(line(0, 550))
}

test "washing blocks a basket from above it, but not one from below" {
  var air = Airspace([])
  expect air.string(line(0, 500)) and air.string(line(400, 1000))
  expect not air.lower(basket(100)) and air.lower(basket(500))
}

test "nothing may be put in a basket's way afterward" {
  var air = Airspace([])
  expect air.lower(basket(100))
  expect not air.string(line(0, 500)) and not air.place(awning(0))
  expect air.place(awning(120))
}

test "a line needs room for its sag and its washing" {
  var air = Airspace([awning(100)])
  expect not air.string(line(0, 395)) and air.string(line(0, 396))
  expect not air.string(line(300, 450))
}
