import ./bays { Rhythm }
import ./floors { Stacking }
import ./geometry { Box, Point }
import ./house { Apartment, Balconies, Habits, House }
import ./scene { Scene }
import ./street { Dial, Street }

// One upper floor, with one apartment of two bays that does nothing but wash.
fn washing_house(id: Int, balconies: Balconies) -> House {
  var house = House { id, luck: Luck { seed: 1 }, width: 540, height: 1045, alley: 300, balconies }
  house.choose_habits(Apartment { level: 0, unit: 0 }, Habits { washing: true })
  house
}

fn air_of(houses: List<House>, neighborliness: Dial) -> Airspace {
  Scene(Street { houses, neighborliness }).air
}

fn ends(air: Airspace) -> List<(Int, Int)> { air.lines.map(line => (line.from.x, line.to.x)) }

test "friendly neighbors share one line across their alley" {
  air = air_of([washing_house(1, :nowhere), washing_house(2, :nowhere)], 100)
  expect ends(air) == [(452, 928)]
  expect air.lines[0].users.map(user => user.house) == [1, 2]
}

test "a line across an alley is tied just under the tops of two sills" {
  houses: List<House> = [washing_house(1, :nowhere), washing_house(2, :nowhere)]
  scene = Scene(Street { houses, neighborliness: 100 })
  expect scene.air.lines.map(line => (line.from, line.to))
    == [(Point { x: 452, y: 583 }, Point { x: 928, y: 583 })]
  expect scene.plots.all(plot => plot.facade.cells.all(cell => cell.frame.bottom == 585))
}

test "unfriendly neighbors each hang a line under their own windows" {
  air = air_of([washing_house(1, :nowhere), washing_house(2, :nowhere)], 0)
  expect ends(air) == [(88, 452), (928, 1292)]
}

test "a gallery has no route for a line, so the washing goes over its railing" {
  air = air_of([washing_house(1, :galleries)], 0)
  expect air.lines.is_empty() and air.props.any(prop => prop.thing is :airing(_))
}

test "every household that washes has somewhere to hang it" (
  first: House,
  second: House,
  dial: Dial,
) {
  scene = Scene(Street {
    houses: [House { ..first, id: 1 }, House { ..second, id: 2 }],
    neighborliness: dial,
  })

  for plot in scene.plots {
    for household in plot.households.filter(each => each.habits.washing) {
      has_line = scene.air.lines.any(line => line.users.has(plot.address_of(household)))
      expect has_line or scene.air.props.any(prop => prop.thing == :airing(household.luck))
    }
  }
}

// Generated houses are mostly small, and few of their households wash.
test "there's room for everyone's washing at once, at each limit of a house's size" {
  (width, bay_limit) = each((400, 16), (590, 16), (3000, 16), (3000, 1), (3000, 3))
  (balconies, dial) = (each(Balconies.all), each(0, 100))
  var houses = Street.invent(Luck { seed: u32(width + bay_limit) }, 5).houses
  for at, edit house in houses {
    (house.width, house.bay_limit, house.balconies) = (width, bay_limit, balconies)
    (house.rhythm, house.stacking) = (Rhythm.all[at], Stacking.all[at])
    (house.height, house.alley) = [(2400, 0), (900, 800), (2400, 30), (1500, 200), (2400, 0)][at]
    for index in 0..48 {
      habits = Habits { washing: true, plants: index % 3 > 0 }
      house.choose_habits(Apartment { level: index / 8, unit: index % 8 }, habits)
    }
  }

  scene = Scene(Street { houses, neighborliness: dial })
  for plot in scene.plots {
    for household in plot.households {
      (home, wall) = (plot.address_of(household), household.wall().moved(plot.left))
      var places = scene.air.lines.filter(line => line.users.has(home)).map(line => line.box())
      for prop in scene.air.props {
        if prop.thing == :airing(household.luck) { places.push(prop.box) }
      }

      // A line that's tied to the end of a gallery only touches the apartment's edge.
      edged = Box { ..wall, left: wall.left - 1, right: wall.right + 1 }
      expect not places.is_empty() and places.all(place => place.overlaps(edged))
    }
  }
}
