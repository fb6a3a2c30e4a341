import ../helpers { three_baskets }
import ./airspace { Fixture }
import ./house { Apartment, Balconies, Ground, Habits, House }
import ./luck { Luck }
import ./sample
import ./scene { Scene }
import ./street { Dial, Street }

// Two bays, from 40 to 270 and from 270 to 500, and two floors. Only the top one has a basket.
fn house_with(below: Habits, balconies: Balconies, ground: Ground) -> House {
  var house = House { id: 1, luck: Luck { seed: 1 }, width: 540, height: 1140, balconies, ground }
  house.choose_habits(Apartment { level: 0, unit: 0 }, below)
  house.choose_habits(Apartment { level: 1, unit: 0 }, Habits { basket: true })
  house
}

fn hooks(house: House) -> List<Point> {
  Scene(Street { houses: [house], neighborliness: 0 }).air.baskets.map(basket => basket.hook)
}

test "a basket goes down between the balconies and past the end of the awning" {
  expect hooks(house_with(Habits {}, :everywhere, :shops)) == [Point { x: 270, y: 890 }]
}

test "it goes round washing that's in its first way" {
  expect hooks(house_with(Habits { washing: true }, :nowhere, :homes)) == [Point { x: 40, y: 890 }]
}

test "it stays indoors over a gallery" {
  expect hooks(house_with(Habits {}, :galleries, :homes)) == []
}

// How far along the street each basket comes down, from the lowest floor up.
fn drops(street: Street) -> List<Int> { Scene(street).air.baskets.map(basket => basket.hook.x) }

test "it goes round the pole of a household below" {
  expect drops(three_baskets(700)) == [350, 67, 633]
}

test "it goes round someone who's holding a rope below" {
  expect drops(three_baskets(540)) == [270, 40, 500]
}

test "it stays indoors if poles and people block all of its ways" {
  expect drops(three_baskets(400)) == [337, 62]
}

test "three baskets find their ways past three floors of balconies" {
  expect drops(three_baskets(700, balconies: :everywhere)) == [350, 67, 633]
}

// A house with a single upper floor and no shops, where only one household puts anything out.
fn low_house(width: Int, balconies: Balconies, unit: Size, habits: Habits) -> House {
  var house = House { id: 1, luck: Luck { seed: 1 }, width, height: 900, balconies, ground: :homes }
  for at in 0..3 {
    house.choose_habits(
      Apartment { level: 0, unit: at },
      if at == unit { habits } else { Habits {} },
    )
  }

  house
}

test "it isn't put over the end of a gallery where a washing line is tied" {
  // The gallery runs from 62 to 337, and the line goes on from there.
  ours = House {
    ..low_house(400, :galleries, 0, Habits { basket: true, washing: true }),
    alley: 300,
  }

  theirs = House { ..low_house(400, :nowhere, 0, Habits {}), id: 2 }
  air = Scene(Street { houses: [ours, theirs], neighborliness: 100 }).air
  expect air.lines.map(line => line.from.x) == [337]
  expect air.baskets.map(basket => basket.hook.x) == [38]
}

test "it isn't squeezed between two balconies that are closer than it's wide" {
  // They run from 58 to 192, and from 228 to 362.
  house = House { ..low_house(420, :everywhere, 0, Habits { basket: true }), rhythm: :close }
  expect hooks(house) == [Point { x: 34, y: 596 }]
}

test "it's put over its own railing, but not through the flowers or the washing on that" {
  // This household is in the middle of a gallery, so it has nowhere to put out a pole.
  // Its washing hangs on the first of its two bays, which ends at 730.
  (habits, expected): (Habits, List<Int>) = each(
    (Habits { basket: true }, [706]),
    (Habits { basket: true, washing: true }, [936]),
    (Habits { basket: true, plants: true }, []),
  )
  expect hooks(low_house(1230, :galleries, 1, habits)).map(hook => hook.x) == expected
}

test "it goes round the cornice of a lower house next door" {
  // The washing is in its first way. In its second, at 440, the cornice reaches to 428.
  tall = house_with(Habits { washing: true }, :nowhere, :homes)
  low = House { ..low_house(400, :nowhere, 0, Habits {}), id: 2, cornice: :brackets }
  expect drops(Street { houses: [low, House { ..tall, height: 1400 }], neighborliness: 0 }) == [464]
}

test "the opening street has 24 lines and 14 baskets" {
  air = Scene(sample.street()).air
  expect air.lines.size == 24 and air.baskets.size == 14
}

test "a basket hangs between its hook and the sidewalk, and someone holds it" (
  house: House,
  dial: Dial,
) {
  scene = Scene(Street { houses: [house], neighborliness: dial })
  for basket in scene.air.baskets {
    expect 0 < basket.height and basket.height + 100 < basket.hook.y
    expect scene.air.residents.count(resident => resident.hand == basket.hand) == 1
  }
}

// This judges by the finished street, so it notices a way that was refused for someone who has
// since moved.
test "a basket only stays indoors if all its ways are blocked, and then there's a reason to give" (
  first: House,
  luck: Luck,
  dial: Dial,
) {
  var houses: List<House> = [House { ..first, id: 1 }, House.invent(2, luck)]
  for edit house in houses {
    for at in 0..48 {
      habits = Habits { basket: luck.at(house.id).at(at).happens(70) }
      house.choose_habits(Apartment { level: at / 8, unit: at % 8 }, habits)
    }
  }

  scene = Scene(Street { houses, neighborliness: dial })
  (plots, air) = (scene.plots, scene.air)
  for plot in plots {
    for household in plot.households {
      home = plot.address_of(household)
      people = air.residents.filter(resident => resident.home == home)
      is_lowered = air.baskets.any(basket => basket.owner == home)
      expect people.size == if household.is_looking_out { 1 } else { 0 }
      if is_lowered or not household.habits.basket { continue }
      for way in ways_down(plot, household) {
        expect is_blocked(air, way) and first_hit(air, way) is not none
      }
    }
  }
}

fn is_own_railing(fixture: Fixture, basket: Basket) -> Bool {
  fixture.thing is :balcony(_, _)
    and fixture.box.bottom == basket.hook.y
    and fixture.box.left + 20 <= basket.hook.x <= fixture.box.right - 20
}

// What's on the sidewalk is no excuse, since it's put out after the baskets.
fn is_blocked(air: Airspace, way: Way) -> Bool {
  var solid = (air.fixtures + air.props)
    .filter(each => each.thing is not :sight(_, _) and not is_own_railing(each, way.basket))
    .map(each => each.box)
  solid.extend(air.lines.map(line => line.box()))
  solid.extend(air.residents.filter(each => each.home != way.basket.owner).map(each => each.box()))
  for other in air.baskets {
    solid.extend([other.shaft(), other.tackle()])
    if [way.basket.tackle(), way.holder.box()].any(box => box.overlaps(other.shaft())) {
      return true
    }
  }

  solid.any(box => box.overlaps(way.basket.shaft()))
}
