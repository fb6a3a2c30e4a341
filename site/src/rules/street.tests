fn house(id: Int, width: Width, alley: Int) -> House {
  House { id, luck: Luck { seed: 1 }, width, alley }
}

fn three_houses() -> Street {
  Street { houses: [house(1, 500, 300), house(2, 1000, 0), house(3, 2500, 700)] }
}

fn widths(street: Street) -> List<Int> { street.houses.map(each => Int(each.width)) }

test "a street's length has its houses and the alleys between them" {
  expect three_houses().length() == 4300
  expect three_houses().left_of(2) == 1800
}

test "stretching keeps the houses in proportion" {
  var street = three_houses()
  street.stretch_to(4700)
  expect widths(street) == [550, 1100, 2750]
}

test "what one house can't take goes to the others" {
  var street = three_houses()
  street.stretch_to(8300)
  expect widths(street) == [2000, 3000, 3000]
  street.stretch_to(0)
  expect widths(street) == [400, 400, 400]
}

test "the others share it evenly, whichever side of that house they're on" {
  var street = Street {
    houses: [house(1, 800, 0), house(2, 800, 0), house(3, 800, 0), house(4, 3000, 0)],
  }

  street.stretch_to(7200)
  expect widths(street) == [1400, 1400, 1400, 3000]

  street = Street { houses: [house(1, 2000, 0), house(2, 2000, 0), house(3, 400, 0)] }
  street.stretch_to(1600)
  expect widths(street) == [600, 600, 400]
}

test "a street stretches to any length within its reach" (luck: Luck, count: u8, length: u16) {
  before = Street.invent(luck, 1 + count % most_houses)
  var street = copy before
  street.stretch_to(before.length())
  expect street == before
  street.stretch_to(length)
  expect street.length() == Int(length).clamp(before.shortest(), before.longest())
}

test "an added house gets an id of its own" {
  var street = three_houses()
  expect street.add_after(0, street.houses[2]) == 4
  expect street.houses.map(each => each.id) == [1, 4, 2, 3]
}

test "the picture has room for the whole street and its tallest roof" {
  var street = three_houses()
  street.houses[1].height = 2400
  expect street.frame() == Box { left: -320, bottom: -170, right: 4620, top: 2820 }
}

test "an invented street never has one paint twice running" (luck: Luck) {
  houses = Street.invent(luck, 12).houses
  for at in 1..houses.size { expect houses[at].paint != houses[at - 1].paint }
}
