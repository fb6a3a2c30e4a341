// Puts together all that lies flat on one house, from the back to the front. What sticks out from
// it is drawn later, from the airspace.
import ../rules/facade { Cell, Facade }
import ../rules/ground { Frontage }
import ../rules/house { House }
import ../rules/households { Household }
import ./doors
import ./figure { Figure, Lettering }
import ./homes
import ./palette { Palette }
import ./shops
import ./sights
import ./walls
import ./weather
import ./windows

pub fn draw(house: House, facade: Facade, households: [Household], age: Int) -> List<Figure> {
  palette = Palette.of(house.paint, age: age)
  var figures: List<Figure> = [walls.draw(facade, palette)]
  figures.append(weather.draw(house, palette, age))
  if house.luck.about("aerial").happens(age * 2 / 3) { figures.push(weather.aerial(house)) }
  for frontage in ground.divide(house, facade.bays) {
    figures.push(draw_frontage(frontage, house, palette))
  }

  for household in households {
    is_lit = household.is_looking_out or household.luck.about("lamp").happens(45)
    for cell in household.cells {
      figures.push(windows.draw(cell.opening, cell.frame, house.window, palette, is_lit))
      figures.push(dress(cell, household, house, palette, age))
    }

    sill = household.cells.first_where(cell => cell.opening == :window) else continue
    if household.has_cat_in_window() {
      figures.push(sights.cat(sill.frame.middle(), sill.frame.bottom, household.luck))
    }
  }

  figures
}

// The lettering that's drawn on its shops, measured from the house's left wall.
pub fn signs(house: House, facade: Facade) -> List<Lettering> {
  palette = Palette.of(house.paint)
  ground.divide(house, facade.bays).filter_map(frontage => {
    figure = draw_frontage(frontage, house, palette)
    lettering = try figure.lettering
    Lettering { ..lettering, x: figure.x + lettering.x, y: figure.y + lettering.y }
  })
}

fn draw_frontage(frontage: Frontage, house: House, palette: Palette) -> Figure {
  match frontage.use {
    :entrance => doors.draw(house.door, frontage.middle(), palette)
    :room => shops.room(frontage, palette)
    :shop(trade) => shops.shopfront(frontage, trade)
    :stall(trade) => shops.stall(frontage, trade, palette)
  }
}

fn dress(cell: Cell, household: Household, house: House, palette: Palette, age: Int) -> Figure {
  if household.has_shutters_closed {
    homes.closed_shutters(cell.frame, house.window, palette, household.luck)
  } else if household.habits.shutters {
    homes.open_shutters(cell, palette, household.luck, age)
  } else {
    homes.curtains(cell.frame, house.window, household.luck)
  }
}
