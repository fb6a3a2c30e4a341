// A diagram to lay over the picture, of what's in the way and of where the baskets get through.
import ../rules/airspace { Airspace }
import ../rules/geometry { Box }
import ./color { Color, white }
import ./figure { Figure }
import ./paths { boxes }

const blocked = Color(0xd92b2b)
const clear = Color(0x00a651)

pub fn draw(air: Airspace, frame: Box) -> Figure {
  var art = Figure("routes", 0, 0)
  obstacles = (air.fixtures + air.props).map(each => each.box)
    + air.lines.map(line => line.box())
    + air.baskets.map(basket => basket.tackle())
    + air.residents.map(resident => resident.box())
  art.wash(boxes([frame]), white, opacity: 0.5)
  art.wash(boxes(obstacles), blocked, opacity: 0.4)
  art.wash(boxes(air.baskets.map(basket => basket.shaft())), clear, opacity: 0.7)
  art
}
