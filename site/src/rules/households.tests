import ../helpers { plain_house }

fn households(house: House, neighborliness: Int) -> List<Household> {
  move_in(house, Facade(house), neighborliness)
}

test "an apartment has two bays, and an odd bay at the end is a studio" {
  expect households(plain_house(1, 1230), 50).map(each => each.cells.size) == [2, 2, 1, 2, 2, 1]
}

test "every window and balcony belongs to exactly one household" (house: House) {
  expect households(house, 50).flat_map(each => each.cells) == Facade(house).cells
}

test "widening a house leaves its households as they were" {
  wider = households(plain_house(1, 2400), 50)
  for before in households(plain_house(1, 1000), 50) {
    after = wider.first_where(each => each.apartment == before.apartment) else panic("evicted")
    expect after.surname() == before.surname() and after.habits == before.habits
  }
}

test "where nobody is neighborly, nobody looks out or lowers a basket" {
  expect not households(plain_house(1, 3000), 0)
    .any(each => each.is_looking_out or each.habits.basket)
  expect households(plain_house(1, 3000), 100).any(each => each.habits.basket)
}

test "the illustrator's choice replaces one household's habits, whatever the dial says" {
  var house = plain_house(1, 1000)
  house.choose_habits(Apartment { level: 1, unit: 0 }, Habits { plants: true })
  house.choose_habits(Apartment { level: 1, unit: 0 }, Habits { basket: true })
  expect households(house, 0).map(each => each.habits.basket) == [false, false, true, false]
  expect not households(house, 0)[2].habits.plants
}
