// Who can be seen at the windows and on the balconies.
import ./airspace { Address, Basket }
import ./facade { Cell, Opening, sill_height }
import ./geometry { Box, Point }
import ./households { Household }
import ./luck { Luck }
import ./plots { Plot }

// `hand` is the one that waves or holds a rope, if either does.
pub data Resident { home: Address, feet: Point, hand: Point, opening: Opening, luck: Luck }

// The space that someone takes, out to their elbows and their hand. At a window, that's only what's
// above the sill.
pub fn Resident.box(self) -> Box {
  Box {
    left: min(@feet.x - 28, @hand.x - 6),
    bottom: @feet.y + if @opening == :window { sill_height - 1 } else { 0 },
    right: max(@feet.x + 28, @hand.x + 6),
    top: @feet.y + 182,
  }
}

// They stand on their household's own floor, in one of its windows or on one of its balconies,
// and their hand is within an arm's length.
pub spec fn Resident.is_at_home(self, plot: Plot, household: Household) -> Bool {
  @home == plot.address_of(household)
    and -45 <= @hand.x - @feet.x <= 45
    and 90 <= @hand.y - @feet.y <= 180
    and any cell in household.cells {
      @opening == cell.opening
        and @feet.y == cell.wall.bottom
        and plot.left + cell.wall.left <= @feet.x <= plot.left + cell.wall.right
    }
}

// There's someone for each household that's looking out, and nobody else.
pub spec fn are_those_looking_out(people: [Resident], plots: [Plot]) -> Bool {
  is_nobody_missing = every plot in plots {
    every household in plot.households {
      if household.is_looking_out {
        any person in people { person.home == plot.address_of(household) }
      }
    }
  }

  is_nobody_missing and every person in people {
    any plot in plots {
      any household in plot.households {
        household.is_looking_out and person.is_at_home(plot, household)
      }
    }
  }
}

// Everyone who's looking out, before any of them has a rope to hold.
pub fn find(plots: [Plot]) -> List<Resident> {
  claim are_those_looking_out(result, plots)

  var residents = List<Resident>()
  for plot in plots {
    for household in plot.households {
      if household.is_looking_out { residents.push(idling(plot, household)) }
    }
  }

  residents
}

fn idling(plot: Plot, household: Household) -> Resident {
  claim result.is_at_home(plot, household)

  cell = household.luck.about("lookout").pick(household.cells)
  x = plot.left + cell.frame.middle()
  side = if household.luck.about("left-handed").happens(50) { -1 } else { 1 }
  (out, up) = if household.luck.about("waving").happens(45) { (40, 172) } else { (14, 100) }
  standing(plot, household, cell, x, Point { x: x + side * out, y: cell.wall.bottom + up })
}

// Whoever holds the rope stands an arm's length from it, toward the middle of the opening.
pub fn holding(plot: Plot, household: Household, cell: Cell, basket: Basket) -> Resident {
  claim result.home == plot.address_of(household) and result.hand == basket.hand

  is_on_right = basket.hand.x >= plot.left + cell.frame.middle()
  standing(plot, household, cell, basket.hand.x + if is_on_right { -42 } else { 42 }, basket.hand)
}

fn standing(plot: Plot, household: Household, cell: Cell, x: Int, hand: Point) -> Resident {
  frame = cell.frame.moved(plot.left)
  inside = if cell.opening == :window { x.clamp(frame.left + 22, frame.right - 22) } else { x }
  Resident {
    home: plot.address_of(household),
    feet: Point { x: inside, y: cell.wall.bottom },
    hand,
    opening: cell.opening,
    luck: household.luck,
  }
}
