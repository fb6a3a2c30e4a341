// Puts the drawing of one house together, from the back to the front.
import ../rules/facade { Cell, Facade }
import ../rules/ground
import ../rules/house { House }
import ../rules/households { Household }
import ./balconies
import ./cornices
import ./doors
import ./figure { Figure }
import ./homes
import ./palette { Palette }
import ./shops
import ./walls
import ./windows

pub fn draw(house: House, neighborliness: Int) -> List<Figure> {
  (facade, palette) = (Facade(house), Palette.of(house.paint))
  var figures: List<Figure> = [walls.draw(facade, palette)]
  figures.push(cornices.draw(house.cornice, house.width, house.height, palette, house.luck))
  for frontage in ground.divide(house, facade.bays) {
    figures.push(match frontage.use {
      :entrance => doors.draw(house.door, frontage.middle(), palette)
      :room => shops.room(frontage, palette)
      :shop(trade) => shops.shopfront(frontage, trade)
      :stall(trade) => shops.stall(frontage, trade, palette)
    })

    if frontage.use is :shop(trade) { figures.push(shops.awning(frontage.awning(), trade)) }
  }

  for cell in facade.cells {
    figures.push(windows.draw(cell.opening, cell.frame, house.window, palette))
  }

  residents = households.move_in(house, facade, neighborliness)
  for household in residents {
    for cell in household.cells { figures.push(dress(cell, household, house, palette)) }
  }

  for cell in facade.cells {
    if cell.balcony is some(box) { figures.push(balconies.draw(box, house.railing, palette)) }
  }

  for household in residents {
    if not household.habits.plants { continue }
    for cell in household.cells { figures.push(homes.plants(cell.planter(), household.luck)) }
  }

  figures
}

fn dress(cell: Cell, household: Household, house: House, palette: Palette) -> Figure {
  if household.has_shutters_closed {
    homes.closed_shutters(cell.frame, house.window, palette, household.luck)
  } else if household.habits.shutters {
    homes.open_shutters(cell, palette, household.luck)
  } else {
    homes.curtains(cell.frame, house.window, household.luck)
  }
}
