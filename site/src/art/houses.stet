// Puts the drawing of one house together, from the back to the front.
import ../rules/facade { Facade }
import ../rules/ground
import ../rules/house { House }
import ./balconies
import ./cornices
import ./doors
import ./figure { Figure }
import ./palette { Palette }
import ./shops
import ./walls
import ./windows

pub fn draw(house: House) -> List<Figure> {
  (facade, palette) = (Facade(house), Palette.of(house.paint))
  var figures: List<Figure> = [walls.draw(facade, palette)]
  figures.push(cornices.draw(house.cornice, house.width, house.height, palette, house.luck))
  for frontage in ground.divide(house, facade.bays) {
    figures.push(match frontage.use {
      :entrance => doors.draw(house.door, frontage.middle(), palette)
      :room => shops.room(frontage, palette)
      :shop(trade) => shops.shopfront(frontage, trade)
      :stall(trade) => shops.stall(frontage, trade, palette)
    })

    if frontage.use is :shop(trade) { figures.push(shops.awning(frontage.awning(), trade)) }
  }

  for cell in facade.cells {
    figures.push(windows.draw(cell.opening, cell.frame, house.window, palette))
  }

  for cell in facade.cells {
    if cell.balcony is some(box) { figures.push(balconies.draw(box, house.railing, palette)) }
  }

  figures
}
