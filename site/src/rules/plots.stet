// A house in its place on the street, with its facade laid out and its households moved in.
import ./airspace { Address, Fixture }
import ./facade { Cell, Facade }
import ./geometry { Box }
import ./ground
import ./house { House }
import ./households { Household }

// The facade and the households are measured from `left`.
pub data Plot { house: House, left: Int, facade: Facade, households: List<Household> }

pub fn Plot.new(house: House, left: Int, neighborliness: Int) -> Plot {
  facade = Facade(house)
  Plot { house, left, facade, households: households.move_in(house, facade, neighborliness) }
}

pub fn Plot.right(self) -> Int { @left + @house.width }

pub fn Plot.outline(self) -> Box {
  Box { left: @left, bottom: 0, right: @right(), top: @house.height }
}

pub fn Plot.address_of(self, household: Household) -> Address {
  Address { house: @house.id, apartment: household.apartment }
}

pub fn Plot.perch_of(self, cell: Cell) -> Box { cell.perch().moved(@left) }

// All that sticks out from this house, in the order that it's drawn.
pub fn Plot.fixtures(self) -> List<Fixture> {
  claim every cell in @facade.cells {
    if cell.balcony is some(box) {
      any fixture in result { fixture.box == box.moved(@left) }
    }
  }

  @balconies() + @awnings() + @plants()
}

fn Plot.balconies(self) -> List<Fixture> {
  var found = List<Fixture>()
  for cell in @facade.cells {
    box = cell.balcony else continue
    found.push(Fixture { thing: :balcony(@house.railing, @house.paint), box: box.moved(@left) })
  }

  found
}

fn Plot.awnings(self) -> List<Fixture> {
  var found = List<Fixture>()
  for frontage in ground.divide(@house, @facade.bays) {
    :shop(trade) = frontage.use else continue
    found.push(Fixture { thing: :awning(trade), box: frontage.awning().moved(@left) })
  }

  found
}

fn Plot.plants(self) -> List<Fixture> {
  var found = List<Fixture>()
  for household in @households {
    if not household.habits.plants { continue }
    for cell in household.cells {
      found.push(Fixture { thing: :plants(household.luck), box: cell.planter().moved(@left) })
    }
  }

  found
}
