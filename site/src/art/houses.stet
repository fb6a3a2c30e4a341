// Puts the drawing of one house together, from the back to the front.
import ../rules/facade { Facade }
import ../rules/ground
import ../rules/house { House }
import ./balconies
import ./cornices
import ./doors
import ./figure { Figure }
import ./palette { Palette }
import ./walls
import ./windows

pub fn draw(house: House) -> List<Figure> {
  (facade, palette) = (Facade(house), Palette.of(house.paint))
  var figures: List<Figure> = [walls.draw(facade, palette)]
  figures.push(cornices.draw(house.cornice, house.width, house.height, palette, house.luck))
  for frontage in ground.divide(house, facade.bays) {
    if frontage.use == :entrance {
      figures.push(doors.draw(house.door, frontage.middle(), palette))
    }
  }

  for cell in facade.cells {
    figures.push(windows.draw(cell.opening, cell.frame, house.window, palette))
  }

  for cell in facade.cells {
    if cell.balcony is some(box) { figures.push(balconies.draw(box, house.railing, palette)) }
  }

  figures
}
