import ../helpers { three_baskets }
import ./house { Apartment, Balconies, Ground, Habits, House }
import ./luck { Luck }
import ./sample
import ./scene { Scene }
import ./street { Dial, Street }

// Two bays, from 40 to 270 and from 270 to 500, and two floors. Only the top one has a basket.
fn house_with(below: Habits, balconies: Balconies, ground: Ground) -> House {
  var house = House { id: 1, luck: Luck { seed: 1 }, width: 540, height: 1140, balconies, ground }
  house.choose_habits(Apartment { level: 0, unit: 0 }, below)
  house.choose_habits(Apartment { level: 1, unit: 0 }, Habits { basket: true })
  house
}

fn hooks(house: House) -> List<Point> {
  Scene(Street { houses: [house], neighborliness: 0 }).air.baskets.map(basket => basket.hook)
}

test "a basket goes down between the balconies and past the end of the awning" {
  expect hooks(house_with(Habits {}, :everywhere, :shops)) == [Point { x: 270, y: 890 }]
}

test "it goes round washing that's in its first way" {
  expect hooks(house_with(Habits { washing: true }, :nowhere, :homes)) == [Point { x: 40, y: 890 }]
}

test "it stays indoors over a gallery" {
  expect hooks(house_with(Habits {}, :galleries, :homes)) == []
}

// How far along the street each basket comes down, from the lowest floor up.
fn drops(street: Street) -> List<Int> { Scene(street).air.baskets.map(basket => basket.hook.x) }

test "it goes round the pole of a household below" {
  expect drops(three_baskets(700)) == [350, 67, 633]
}

test "it goes round someone who's holding a rope below" {
  expect drops(three_baskets(540)) == [270, 40, 500]
}

test "it stays indoors if poles and people block all of its ways" {
  expect drops(three_baskets(400)) == [337, 62]
}

test "three baskets find their ways past three floors of balconies" {
  expect drops(three_baskets(700, balconies: :everywhere)) == [350, 67, 633]
}

test "the opening street has 24 lines and 14 baskets" {
  air = Scene(sample.street()).air
  expect air.lines.size == 24 and air.baskets.size == 14
}

test "a basket hangs between its hook and the sidewalk, and someone holds it" (
  house: House,
  dial: Dial,
) {
  scene = Scene(Street { houses: [house], neighborliness: dial })
  for basket in scene.air.baskets {
    expect 0 < basket.height and basket.height + 100 < basket.hook.y
    expect scene.air.residents.count(resident => resident.pose == :holding(basket.hand)) == 1
  }
}
