import ./bays
import ./luck { Luck }

fn frontages(house: House) -> List<Frontage> {
  divide(house, bays.split(house.width, house.rhythm, house.bay_limit))
}

test "shops take two bays where they can, and each has the next trade" {
  house = House { id: 1, luck: Luck { seed: 1 }, width: 1690, trade: :bakery }
  expect frontages(house) == [
    Frontage { use: :shop(:bakery), left: 40, right: 500 },
    Frontage { use: :shop(:florist), left: 500, right: 730 },
    Frontage { use: :entrance, left: 730, right: 960 },
    Frontage { use: :shop(:cafe), left: 960, right: 1420 },
    Frontage { use: :shop(:books), left: 1420, right: 1650 },
  ]
}

test "every house has one front door, and its frontages run from margin to margin" (house: House) {
  columns = bays.split(house.width, house.rhythm, house.bay_limit)
  expect frontages(house).count(each => each.use == :entrance) == 1
  var reached = columns.left_margin
  for frontage in frontages(house) {
    expect frontage.left == reached
    reached = frontage.right
  }

  expect reached == house.width - columns.right_margin
}
