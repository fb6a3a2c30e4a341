// Who can be seen at the windows and on the balconies.
import ./airspace { Basket }
import ./facade { Cell, Opening }
import ./geometry { Point }
import ./households { Household }
import ./luck { Luck }
import ./plots { Plot }

pub type Pose = resting | waving | holding(hand: Point)
pub data Resident { feet: Point, opening: Opening, pose: Pose, luck: Luck }

pub fn find(plots: [Plot], baskets: [Basket]) -> List<Resident> {
  var residents = List<Resident>()
  for plot in plots {
    for household in plot.households {
      if not household.is_looking_out { continue }
      basket = baskets.first_where(each => each.owner == plot.address_of(household))
      residents.push(
        if basket is some(own) { holding(plot, household, own) } else { idling(plot, household) }
      )
    }
  }

  residents
}

fn idling(plot: Plot, household: Household) -> Resident {
  cell = household.luck.about("lookout").pick(household.cells)
  pose: Pose = if household.luck.about("waving").happens(45) { :waving } else { :resting }
  standing(plot, household, cell, plot.left + cell.frame.middle(), pose)
}

// Whoever holds the rope stands an arm's length from it, toward the middle of the opening.
fn holding(plot: Plot, household: Household, basket: Basket) -> Resident {
  cell = household.cells.first_where(each => each.bay == basket.bay)
    else panic("a basket hangs from its owner's bay")
  is_on_right = basket.hand.x >= plot.left + cell.frame.middle()
  standing(
    plot,
    household,
    cell,
    basket.hand.x + if is_on_right { -42 } else { 42 },
    :holding(basket.hand),
  )
}

fn standing(plot: Plot, household: Household, cell: Cell, x: Int, pose: Pose) -> Resident {
  frame = cell.frame.moved(plot.left)
  inside = if cell.opening == :window { x.clamp(frame.left + 22, frame.right - 22) } else { x }
  Resident {
    feet: Point { x: inside, y: cell.wall.bottom },
    opening: cell.opening,
    pose,
    luck: household.luck,
  }
}
