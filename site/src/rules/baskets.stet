// Finds a way down for each household's basket. This only proposes ways, and the airspace decides.
import ./airspace { Airspace, Basket, Thing, Way, basket_reach }
import ./facade { Cell, railing_height }
import ./geometry { Box, Point }
import ./households { Household }
import ./plots { Plot }
import ./residents

// The furthest that a pole holds a pulley out from its sill or balcony.
const longest_pole = 90

// How high above the floor a rope is held. That has to be over the railing, by no more than the
// airspace's `arm_over_railing`. The artwork draws the arm and the rope to wherever it is.
const hand_height = railing_height + 22

// How high above the floor a pulley's hook is. It has to be above the hand, since that's how
// `Basket.has_pulley` tells that there is one.
const pulley_height = hand_height + 28

// The height at which someone on the sidewalk can unpack a basket.
pub const within_reach = 110

spec fn is_straight_down(way: Way, plot: Plot, cell: Cell) -> Bool {
  (hook, perch) = (way.basket.hook, cell.perch())
  hook.x == plot.left + perch.left + (perch.right - perch.left) / 2 and hook.y == perch.bottom
}

// The ways that a household would try, best first. A basket looks best against the bare wall
// between two bays, which is also where the awnings have their gaps.
pub fn ways_down(plot: Plot, household: Household) -> List<Way> {
  claim every way in result { way.holder.is_at_home(plot, household) }

  // Whatever else it tries, it tries straight down from the middle of each sill and balcony.
  claim every cell in household.cells {
    any way in result { is_straight_down(way, plot, cell) }
  }

  var ways = List<Way>()
  for at, cell in household.cells {
    (wall, perch) = (cell.wall.moved(plot.left), plot.perch_of(cell))
    step = basket_reach + 4
    beside = [wall.right, wall.left, perch.right + step, perch.left - step]
    in_front = [perch.right - step, perch.left + step, perch.middle()]
    for tried, x in beside[..] + in_front {
      invariant every done in household.cells[..at] {
        any way in ways { is_straight_down(way, plot, done) }
      }

      invariant tried < 7 or any way in ways { is_straight_down(way, plot, cell) }

      if perch.left - longest_pole <= x <= perch.right + longest_pole {
        ways.push(way_down(plot, household, cell, x))
      }
    }
  }

  ways
}

// If all of it is in front of its own perch, a basket is put over the edge by hand, and hangs free
// underneath. Anywhere else it hangs from a pulley.
fn way_down(plot: Plot, household: Household, cell: Cell, x: Int) -> Way {
  proved require household.cells.has(cell)
  claim result.holder.is_at_home(plot, household)

  perch = plot.perch_of(cell)
  is_over_edge = perch.left + basket_reach <= x <= perch.right - basket_reach
  hook = Point { x, y: if is_over_edge { perch.bottom } else { cell.wall.bottom + pulley_height } }
  has_arrived = household.luck.about("arrived").happens(40)
  basket = Basket {
    owner: plot.address_of(household),
    bay: cell.bay,
    hand: Point { x: x.clamp(perch.left + 4, perch.right - 4), y: cell.wall.bottom + hand_height },
    hook,
    height: if has_arrived {
      within_reach
    } else {
      household.luck.about("height").between(200, hook.y * 2 / 3)
    },
  }

  Way { basket, holder: residents.holding(plot, household, cell, basket) }
}

pub table Obstacle | phrase: Str {
  balcony          | "a balcony"
  awning           | "an awning"
  cornice          | "a cornice"
  plants           | "some plants"
  washing          | "some washing"
  flags            | "some flags"
  basket           | "another basket"
  pole             | "a pole"
  neighbor         | "a neighbor"
  sight            | "something on the sidewalk"
}

table obstacle_of(thing: Thing) -> Obstacle {
  :balcony(_, _)    => :balcony
  :awning(_)        => :awning
  :cornice(_, _, _) => :cornice
  :plants(_)        => :plants
  :airing(_)        => :washing
  :sight(_, _)      => :sight
}

// What a household's basket would hit first on each of its ways down, with no repeats.
pub fn obstacles(air: Airspace, plot: Plot, household: Household) -> List<Obstacle> {
  hit = ways_down(plot, household).filter_map(way => first_hit(air, way))
  Obstacle.all.filter(obstacle => hit.has(obstacle))
}

fn first_hit(air: Airspace, way: Way) -> Obstacle? {
  (owner, shaft) = (way.basket.owner, way.basket.shaft())
  things = (air.fixtures + air.props).filter(each => way.basket.is_blocked_by(each))
  var all: List<(Obstacle, Box)> = things.map(each => (obstacle_of(each.thing), each.box))
  for line in air.lines {
    all.push((if line.users.is_empty() { :flags } else { :washing }, line.box()))
  }

  for resident in air.residents {
    if resident.home != owner { all.push((:neighbor, resident.box())) }
  }

  // Where two baskets want the same way down, that says more than the pole at the top of it.
  for other in air.baskets {
    is_pole = other.has_pulley() and not other.shaft().overlaps(shaft)
    all.push((if is_pole { :pole } else { :basket }, other.tackle()))
    all.push((:basket, other.shaft()))
  }

  highest = all.filter(((_, box)) => box.overlaps(shaft)).max_by(((_, box)) => box.top)
  if highest is some(found) { return found.0 }
  if air.baskets.any(other => way.blocks(other)) { :basket } else { none }
}
