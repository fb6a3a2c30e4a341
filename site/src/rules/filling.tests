import ./banner { Sizes }
import ./sample

fn added(street: Street, wall: Side, seed: u32) -> List<House> {
  fill(street, wall, Luck { seed }).houses[street.houses.size..]
}

test "a 600 cm wall gets ordinary houses of many widths, with some alleys" (seed: u32) {
  filled = fill(sample.street(), 600, Luck { seed })
  expect filled.length() == 23_560 and filled.houses[..8] == sample.street().houses
  new = filled.houses[8..]
  expect new.all(house => 650 <= house.width <= 1400 and house.height <= 1830)
  expect Set.of(new.map(house => house.width)).size > new.size / 2
  expect 3 <= new.count(house => house.alley > 0) <= new.size / 2
}

test "the room has to take one narrowest house, and no more than twelve widest" (seed: u32) {
  street = sample.street()
  expect refusal(street, 200) == :long_enough
  expect refusal(street, 250) == :too_little_room and room(street, 250) == 393
  expect added(street, 251, seed).map(house => Int(house.width)) == [434]
  filled = fill(street, 1132, Luck { seed })
  expect filled.houses.size == 20 and filled.length() == 45_017
  expect refusal(street, 1133) == :too_much_room
  expect refusal(filled, 1132) == :long_enough and refusal(filled, 1200) == :no_more_houses
}

test "new houses start after the last alley, and keep under a low street's sky" (seed: u32) {
  house = House { id: 1, luck: Luck { seed: 1 }, width: 1000, height: 900, alley: 300 }
  filled = fill(Street { houses: [house] }, 300, Luck { seed })
  expect filled.length() == 9710 and filled.left_of(1) == 1300
  expect filled.houses[0] == house and filled.houses.all(it => it.height <= 1480)
}

// Tries each number of houses.
fn can_be_filled(length: Int, most_count: Int, least: Int, most: Int) -> Bool {
  List.filled_by(most_count, at => at + 1).any(count => count * least <= length <= count * most)
}

test "any street is filled just if it could be, and by ordinary houses if it could be" (
  luck: Luck,
  count: u8,
) {
  var street = Street.invent(luck, 1 + count % most_houses)
  street.houses[0].height = luck.about("roof").between(900, 2400)

  // At this height, a centimeter of wall is a centimeter of street.
  street.sizes = Sizes { height: street.frame().height() }
  for wall in 5..=5000 by 7 { check_filling(street, wall, luck.at(wall)) }
  street.sizes = Sizes { height: luck.about("banner").between(5, 200) }
  for wall in 5..=5000 by 23 { check_filling(street, wall, luck.at(wall)) }
}

fn check_filling(street: Street, wall: Side, luck: Luck) {
  (mine, goal) = (street.houses.size, length_to_fill(street, wall))
  gap = goal - street.length() - street.houses[mine - 1].alley
  expect (refusal(street, wall) is none) == can_be_filled(gap, 20 - mine, 400, 3000)
  if refusal(street, wall) is not none { return }
  filled = fill(street, wall, luck)
  expect filled.length() == goal and filled.frame().top == street.frame().top
  expect filled.houses[..mine] == street.houses
  for at in mine..filled.houses.size {
    house = filled.houses[at]
    expect house.paint != filled.houses[at - 1].paint
    if can_be_filled(gap, 20 - mine, 650, 1400) { expect 650 <= house.width <= 1400 }
  }
}
