// The bare wall of a house, with the bands that mark its floors.
import ../rules/facade { Facade }
import ./color { stone }
import ./figure { Figure }
import ./palette { Palette }
import ./paths { between, levels, rect, repeat }

pub fn draw(facade: Facade, palette: Palette) -> Figure {
  (width, floors) = (Int(facade.bays.width), facade.floors)
  var art = Figure("wall", 0, 0)
  art.shape(rect(0, 0, width, floors.height), palette.wall)

  // The ground floor is faced with courses of stone.
  art.wash(rect(1, 0, width - 2, floors.ground), palette.trim, opacity: 0.35)
  art.line(levels(between(45, floors.ground - 20, 46), 0, width), palette.wall.darker(22), 2.0)
  art.shape(rect(0, 0, width, 45), stone.toward(palette.wall, 25).darker(12))

  art.shape(quoins(width, floors.ground, floors.height - 80), palette.trim.toward(palette.wall, 35))
  bands = List.filled_by(floors.upper.size, level => floors.bottom_of(level))
  art.shadow(repeat(bands, y => rect(0, y - 22, width, 8)))
  art.shape(repeat(bands, y => rect(0, y - 14, width, 12)), palette.trim)
  art
}

// Corner stones, long and short by turns.
fn quoins(width: Int, bottom: Int, top: Int) -> Text {
  var path = ""
  for y in bottom..top - 36 by 36 {
    reach = if (y - bottom) % 72 == 0 { 34 } else { 22 }
    path += rect(0, y, reach, 36) + rect(width - reach, y, reach, 36)
  }

  path
}
