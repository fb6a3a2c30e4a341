// A house in its place on the street, with its facade laid out and its households moved in.
import ./airspace { Address, Fixture }
import ./facade { Cell, Facade }
import ./geometry { Box }
import ./ground
import ./house { House }
import ./households { Household }

// The facade and the households are measured from `left`.
pub type Plot {
  pub readonly house: House,
  pub readonly left: Int,
  pub readonly facade: Facade,
  pub readonly households: List<Household>,
}
  // The facade is as big as the house, so its bays and margins add up to the house's own width.
  claim @facade.bays.width == @house.width and @facade.floors.height == @house.height
  // Until it has its most bays, there's no room for another, and no window is stretched.
  claim @facade.bays.all.size <= @house.bay_limit
  claim if @facade.bays.all.size < @house.bay_limit {
    @house.rhythm.width_for(@facade.bays.all.size + 1) > @house.width
      and every cell in @facade.cells {
        cell.frame.right - cell.frame.left
          == @house.rhythm.kind_of(cell.bay, @facade.bays.all.size).window
      }
  }
  // Windows and doors are drawn from the households, and each cell belongs to just one of those.
  claim @households.flat_map(household => household.cells) == @facade.cells
  claim every household in @households { household.has_habits_for(@house) }
  claim every household in @households { household.is_on_its_floor() }
  claim every later in 0..@households.size {
    every earlier in 0..later {
      @households[earlier].apartment != @households[later].apartment
    }
  }

pub fn Plot.new(house: House, left: Int, neighborliness: Int) -> Plot {
  claim result.house == house and result.left == left and result.facade == Facade(house)

  facade = Facade(house)
  Plot { house, left, facade, households: households.move_in(house, facade, neighborliness) }
}

pub fn Plot.right(self) -> Int { @left + @house.width }

pub fn Plot.outline(self) -> Box {
  Box { left: @left, bottom: 0, right: @right(), top: @house.height }
}

pub fn Plot.address_of(self, household: Household) -> Address {
  Address { house: @house.id, apartment: household.apartment }
}

pub fn Plot.perch_of(self, cell: Cell) -> Box { cell.perch().moved(@left) }

pub spec fn Plot.is_balcony_of(self, fixture: Fixture, cell: Cell) -> Bool {
  fixture.thing is :balcony(_, _) and cell.balcony is some(box) and fixture.box.is_moved(box, @left)
}

pub spec fn Plot.has_flowers_in(self, fixtures: [Fixture], cell: Cell) -> Bool {
  any fixture in fixtures {
    fixture.thing is :plants(_) and fixture.box.is_moved(cell.planter(), @left)
  }
}

// All that sticks out from this house, in the order that it's drawn.
pub fn Plot.fixtures(self) -> List<Fixture> {
  claim every cell in @facade.cells {
    if cell.balcony is not none {
      any fixture in result { @is_balcony_of(fixture, cell) }
    }
  }

  claim every fixture in result {
    if fixture.thing is :balcony(_, _) {
      any cell in @facade.cells { @is_balcony_of(fixture, cell) }
    }
  }

  claim every household in @households {
    if household.habits.plants {
      every cell in household.cells { @has_flowers_in(result, cell) }
    }
  }

  [@cornice()] + @balconies() + @awnings() + @plants()
}

fn Plot.cornice(self) -> Fixture {
  style = @house.cornice
  Fixture { thing: :cornice(style, @house.paint, @house.luck), box: style.box(@outline()) }
}

fn Plot.balconies(self) -> List<Fixture> {
  claim every cell in @facade.cells {
    if cell.balcony is not none {
      any fixture in result { @is_balcony_of(fixture, cell) }
    }
  }

  var found = List<Fixture>()
  for cell in @facade.cells {
    box = cell.balcony else continue
    found.push(Fixture { thing: :balcony(@house.railing, @house.paint), box: box.moved(@left) })
  }

  found
}

fn Plot.awnings(self) -> List<Fixture> {
  var found = List<Fixture>()
  for frontage in ground.divide(@house, @facade.bays) {
    :shop(trade) = frontage.use else continue
    found.push(Fixture { thing: :awning(trade), box: frontage.awning().moved(@left) })
  }

  found
}

fn Plot.plants(self) -> List<Fixture> {
  claim every fixture in result { fixture.thing is :plants(_) }
  claim every household in @households {
    if household.habits.plants {
      every cell in household.cells { @has_flowers_in(result, cell) }
    }
  }

  var found = List<Fixture>()
  for household in @households {
    if not household.habits.plants { continue }
    for cell in household.cells {
      found.push(Fixture { thing: :plants(household.luck), box: cell.planter().moved(@left) })
    }
  }

  found
}
