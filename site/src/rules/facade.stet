// Lays out the upper floors of a house as a grid of cells, each with a window or a balcony. All
// positions here are measured from the house's bottom left corner.
import ./bays { Bay, Bays }
import ./floors { Floor, Floors }
import ./geometry { Box }
import ./house { House }

pub const sill_height = 90
pub const railing_height = 100

// How far down from its top a sill reaches, with the room for a window box.
pub const sill_depth = 36

// How far a balcony's slab and brackets hang below its deck.
pub const underside = 45

// How far a balcony reaches to each side of its door.
const overhang = 32

pub type Opening = window | door

// One bay of one upper floor. `wall` is all of it, and `frame` is the hole for the opening.
pub type Cell {
  pub readonly level: Size,
  pub readonly bay: Size,
  pub readonly wall: Box,
  pub readonly opening: Opening,
  pub readonly frame: Box,
  pub readonly balcony: Box?,
}
  // Every balcony has a door, which opens onto its deck and is big enough to walk through.
  claim if @balcony is some(balcony) {
    @opening == :door
      and @frame.bottom == balcony.bottom + underside
      and balcony.left <= @frame.left
      and @frame.right <= balcony.right
      and @frame.right - @frame.left >= 70
      and @frame.top - @frame.bottom >= 205
  }
  // A sill and a railing are each at their own height above the floor.
  claim match @balcony {
    some(balcony) => @frame.bottom == @wall.bottom and balcony.top == @wall.bottom + railing_height
    none => @frame.bottom == @wall.bottom + sill_height
  }
  // No door opens onto thin air.
  claim if @opening == :door { @balcony is not none }
  // The opening is in the middle of its own bay, with wall on both sides and above it.
  claim 50 <= @frame.left - @wall.left <= @wall.right - @frame.right <= @frame.left - @wall.left + 1
  claim @frame.right - @frame.left >= 70
  claim @wall.bottom <= @frame.bottom < @frame.top <= @wall.top - 75
  // No balcony reaches into the next bay.
  claim if @balcony is some(balcony) { @wall.left <= balcony.left and balcony.right <= @wall.right }

// The balcony, or else the sill with room for a window box under it. Ropes are tied to this.
pub fn Cell.perch(self) -> Box {
  @balcony else Box {
    left: @frame.left - 17,
    bottom: @frame.bottom - sill_depth,
    right: @frame.right + 17,
    top: @frame.bottom,
  }
}

// The space that this cell's flowers take, if it has any.
pub fn Cell.planter(self) -> Box {
  perch = @perch()
  Box { ..perch, top: perch.top + 28 }
}

type Ledge = absent | single | gallery

fn Cell.new(level: Size, bay: Size, wall: Box, window: Int, headroom: Int, ledge: Ledge) -> Cell {
  proved require 70 <= window <= wall.right - wall.left - 100
  proved require 205 <= headroom <= wall.top - wall.bottom - 75
  claim result.level == level and result.bay == bay and result.wall == wall
  claim result.frame.right - result.frame.left == window
  claim (result.balcony is none) == (ledge == :absent)

  left = wall.left + (wall.width() - window) / 2
  door = Box { left, bottom: wall.bottom, right: left + window, top: wall.bottom + headroom }
  if ledge == :absent {
    frame = Box { ..door, bottom: wall.bottom + sill_height }
    return Cell { level, bay, wall, opening: :window, frame, balcony: none }
  }

  balcony = Box {
    left: if ledge == :gallery { wall.left } else { door.left - overhang },
    bottom: wall.bottom - underside,
    right: if ledge == :gallery { wall.right } else { door.right + overhang },
    top: wall.bottom + railing_height,
  }

  Cell { level, bay, wall, opening: :door, frame: door, balcony }
}

// `cells` go from left to right, starting with the lowest floor.
pub type Facade {
  pub readonly bays: Bays,
  pub readonly floors: Floors,
  pub readonly cells: List<Cell>,
}
  // Every bay of every upper floor has just one cell.
  claim @cells.size == @floors.upper.size * @bays.all.size
  claim every at, cell in @cells {
    cell.level < @floors.upper.size
      and cell.bay < @bays.all.size
      and at == cell.level * @bays.all.size + cell.bay
  }
  // A cell begins where the margin and the bays before it end, on top of the floors below it.
  claim every cell in @cells { is_in_place(cell, @bays, @floors) }

spec fn is_in_place(cell: Cell, bays: Bays, floors: Floors) -> Bool {
  cell.bay < bays.all.size
    and cell.level < floors.upper.size
    and cell.wall.left == bays.left_margin + bays.all[..cell.bay].sum(bay => bay.width)
    and cell.wall.right == cell.wall.left + bays.all[cell.bay].width
    and cell.wall.bottom == floors.ground + floors.upper[..cell.level].sum(floor => floor.height)
    and cell.wall.top == cell.wall.bottom + floors.upper[cell.level].height
}

// This says what someone with a ruler would find. Each floor's cells run from margin to margin,
// with no gap and no overlap, and none is off the wall.
pub proof fn cells_fill_the_wall(facade: Facade, at: Size) {
  require at < facade.cells.size

  spec (cell, bays) = (facade.cells[at], facade.bays)
  claim if cell.bay == 0 { cell.wall.left == bays.left_margin }
  claim if cell.bay == bays.all.size - 1 {
    cell.wall.right == bays.width - bays.right_margin
  } else {
    at + 1 < facade.cells.size
      and facade.cells[at + 1].wall.left == cell.wall.right
      and facade.cells[at + 1].wall.bottom == cell.wall.bottom
  }

  claim 40 <= cell.wall.left and cell.wall.right <= bays.width - 40
  claim 420 <= cell.wall.bottom and cell.wall.top <= facade.floors.height - 80
}

pub proof fn a_row_is_one_floor(facade: Facade, level: Size, row: [Cell]) {
  spec count = facade.bays.all.size

  require row.size <= count and level * count + row.size <= facade.cells.size
  require row == facade.cells[level * count..level * count + row.size]

  claim every cell in row { cell.level == level }
}

pub fn Facade.new(house: House) -> Facade {
  claim result.bays.width == house.width and result.floors.height == house.height

  claim result.bays == bays.split(house.width, house.rhythm, house.bay_limit)
  claim result.floors == floors.split(house.height, house.stacking)

  // The balconies are just where the house's rule asks for them.
  claim every cell in result.cells {
    (cell.balcony is not none) == house.has_balcony(cell.level, cell.bay, result.bays.all.size)
  }

  // The openings are as wide as the rule for bays made them.
  claim every cell in result.cells {
    cell.bay < result.bays.all.size and cell.frame.width() == result.bays.all[cell.bay].window
  }

  columns = bays.split(house.width, house.rhythm, house.bay_limit)
  rows = floors.split(house.height, house.stacking)
  var cells = List<Cell>()
  for level, floor in rows.upper {
    bottom = rows.bottom_of(level)
    for at, bay in columns.all {
      left = columns.left_of(at)
      wall = Box { left, bottom, right: left + bay.width, top: bottom + floor.height }
      ledge = ledge_at(house, level, at, columns.all.size)
      cells.push(Cell(level, at, wall, bay.window, floor.headroom, ledge))
    }
  }

  Facade { bays: columns, floors: rows, cells }
}

fn ledge_at(house: House, level: Size, bay: Size, bay_count: Size) -> Ledge {
  if not house.has_balcony(level, bay, bay_count) { return :absent }
  if house.balconies == :galleries { :gallery } else { :single }
}

pub fn Facade.balcony_count(self) -> Size { @cells.count(cell => cell.balcony is not none) }
