// Lays out the upper floors of a house as a grid of cells, each with a window or a balcony. All
// positions here are measured from the house's bottom left corner.
import ./bays { Bay, Bays }
import ./floors { Floor, Floors }
import ./geometry { Box }
import ./house { House }

pub const sill_height = 90
pub const railing_height = 100

// How far a balcony's slab and brackets hang below its deck.
pub const underside = 45

// How far a balcony reaches to each side of its door.
const overhang = 32

pub type Opening = window | door

// One bay of one upper floor. `wall` is all of it, and `frame` is the hole for the opening.
pub type Cell {
  pub readonly level: Size,
  pub readonly bay: Size,
  pub readonly wall: Box,
  pub readonly opening: Opening,
  pub readonly frame: Box,
  pub readonly balcony: Box?,
}
  // Every balcony has a door, which opens onto its deck and is big enough to walk through.
  claim if @balcony is some(balcony) {
    @opening == :door
      and @frame.bottom == balcony.bottom + underside
      and balcony.left <= @frame.left
      and @frame.right <= balcony.right
      and @frame.right - @frame.left >= 70
      and @frame.top - @frame.bottom >= 205
  }
  // No door opens onto thin air.
  claim if @opening == :door { @balcony is not none }
  // No balcony reaches into the next bay.
  claim if @balcony is some(balcony) { @wall.left <= balcony.left and balcony.right <= @wall.right }

// The balcony, or else the sill with room for a window box under it. Ropes are tied to this.
pub fn Cell.perch(self) -> Box {
  @balcony else Box {
    left: @frame.left - 17,
    bottom: @frame.bottom - 36,
    right: @frame.right + 17,
    top: @frame.bottom,
  }
}

// The space that this cell's flowers take, if it has any.
pub fn Cell.planter(self) -> Box {
  perch = @perch()
  Box { ..perch, top: perch.top + 28 }
}

type Ledge = absent | single | gallery

fn Cell.new(level: Size, bay: Size, wall: Box, window: Int, headroom: Int, ledge: Ledge) -> Cell {
  require 70 <= window <= wall.width() - 100 and headroom >= 205
  claim result.level == level and result.bay == bay and result.wall == wall
  claim result.frame.right - result.frame.left == window
  claim (result.balcony is none) == (ledge == :absent)

  left = wall.left + (wall.width() - window) / 2
  door = Box { left, bottom: wall.bottom, right: left + window, top: wall.bottom + headroom }
  if ledge == :absent {
    frame = Box { ..door, bottom: wall.bottom + sill_height }
    return Cell { level, bay, wall, opening: :window, frame, balcony: none }
  }

  balcony = Box {
    left: if ledge == :gallery { wall.left } else { door.left - overhang },
    bottom: wall.bottom - underside,
    right: if ledge == :gallery { wall.right } else { door.right + overhang },
    top: wall.bottom + railing_height,
  }

  Cell { level, bay, wall, opening: :door, frame: door, balcony }
}

// `cells` go from left to right, starting with the lowest floor.
pub data Facade { bays: Bays, floors: Floors, cells: List<Cell> }

pub fn Facade.new(house: House) -> Facade {
  claim result.bays.width == house.width and result.floors.height == house.height

  claim result.bays == bays.split(house.width, house.rhythm, house.bay_limit)

  // The openings are as wide as the rule for bays made them.
  claim every cell in result.cells {
    cell.bay < result.bays.all.size and cell.frame.width() == result.bays.all[cell.bay].window
  }

  columns = bays.split(house.width, house.rhythm, house.bay_limit)
  rows = floors.split(house.height, house.stacking)
  var cells = List<Cell>()
  for level, floor in rows.upper {
    bottom = rows.bottom_of(level)
    for at, bay in columns.all {
      left = columns.left_of(at)
      wall = Box { left, bottom, right: left + bay.width, top: bottom + floor.height }
      ledge = ledge_at(house, level, at, columns.all.size)
      cells.push(Cell(level, at, wall, bay.window, floor.headroom, ledge))
    }
  }

  Facade { bays: columns, floors: rows, cells }
}

fn ledge_at(house: House, level: Size, bay: Size, bay_count: Size) -> Ledge {
  if not house.has_balcony(level, bay, bay_count) { return :absent }
  if house.balconies == :galleries { :gallery } else { :single }
}

pub fn Facade.balcony_count(self) -> Size { @cells.count(cell => cell.balcony is not none) }
