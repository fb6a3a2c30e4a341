import ./house { Apartment, Balconies, Ground, Habits, House }
import ./luck { Luck }
import ./scene { Scene }
import ./street { Dial, Street }

// Two bays, from 40 to 270 and from 270 to 500, and two floors. Only the top one has a basket.
fn house_with(below: Habits, balconies: Balconies, ground: Ground) -> House {
  var house = House { id: 1, luck: Luck { seed: 1 }, width: 540, height: 1140, balconies, ground }
  house.choose_habits(Apartment { level: 0, unit: 0 }, below)
  house.choose_habits(Apartment { level: 1, unit: 0 }, Habits { basket: true })
  house
}

fn hooks(house: House) -> List<Point> {
  Scene(Street { houses: [house], neighborliness: 0 }).air.baskets.map(basket => basket.hook)
}

test "a basket goes down between the balconies and past the end of the awning" {
  expect hooks(house_with(Habits {}, :everywhere, :shops)) == [Point { x: 270, y: 890 }]
}

test "it goes round washing that's in its first way" {
  expect hooks(house_with(Habits { washing: true }, :nowhere, :homes)) == [Point { x: 40, y: 890 }]
}

test "it stays indoors over a gallery" {
  expect hooks(house_with(Habits {}, :galleries, :homes)) == []
}

test "a basket hangs between its hook and the sidewalk, and someone holds it" (
  house: House,
  dial: Dial,
) {
  scene = Scene(Street { houses: [house], neighborliness: dial })
  for basket in scene.air.baskets {
    expect 0 < basket.height and basket.height + 100 < basket.hook.y
    expect scene.residents.count(resident => resident.pose == :holding(basket.hand)) == 1
  }
}
