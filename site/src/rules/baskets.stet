// Finds a way down for each household's basket. This only proposes ways, and the airspace decides.
import ./airspace { Airspace, Basket, Thing, Way, basket_reach }
import ./facade { Cell }
import ./geometry { Box, Point }
import ./households { Household }
import ./plots { Plot }
import ./residents

// The furthest that a pole holds a pulley out from its sill or balcony.
const longest_pole = 90

// The height at which someone on the sidewalk can unpack a basket.
pub const within_reach = 110

// Each basket's rope is in the hand of someone from its own household.
pub spec fn are_held(air: Airspace) -> Bool {
  every basket in air.baskets {
    any person in air.residents { person.home == basket.owner and person.hand == basket.hand }
  }
}

// No household has two baskets down.
pub spec fn has_one_each(air: Airspace) -> Bool {
  every later in 0..air.baskets.size {
    every earlier in 0..later { air.baskets[earlier].owner != air.baskets[later].owner }
  }
}

pub fn lower_all(edit air: Airspace, plots: [Plot]) {
  proved require air.baskets.is_empty() and residents.are_those_looking_out(air.residents, plots)
  proved require every later in 0..plots.size {
    every earlier in 0..later { plots[earlier].house.id != plots[later].house.id }
  }

  claim residents.are_those_looking_out(air.residents, plots)
  claim are_held(air) and has_one_each(air)

  for at, plot in plots {
    invariant residents.are_those_looking_out(air.residents, plots)
    invariant are_held(air) and has_one_each(air)
    invariant every basket in air.baskets {
      any earlier in 0..at { plots[earlier].house.id == basket.owner.house }
    }

    for turn, household in plot.households {
      invariant residents.are_those_looking_out(air.residents, plots)
      invariant are_held(air) and has_one_each(air)
      invariant every basket in air.baskets {
        (any earlier in 0..at { plots[earlier].house.id == basket.owner.house })
          or any earlier in 0..turn { plot.address_of(plot.households[earlier]) == basket.owner }
      }

      if household.habits.basket { take_turn(edit air, plot, household) }
    }
  }
}

fn take_turn(edit air: Airspace, plot: Plot, household: Household) {
  spec home = plot.address_of(household)
  proved require every basket in air.baskets { basket.owner != plot.address_of(household) }
  proved require any person in air.residents { person.home == plot.address_of(household) }
  proved require are_held(air) and has_one_each(air)
  claim are_held(air) and has_one_each(air)
  claim every basket in air.baskets { basket.owner == home or (old air).baskets.has(basket) }
  claim air.residents.size == (old air).residents.size
  claim every at, person in air.residents {
    person == (old air).residents[at]
      or (person.home == (old air).residents[at].home and person.is_at_home(plot, household))
  }

  _ = lower_first(edit air, ways_down(plot, household))
}

// A household only goes without its basket if every way is blocked.
fn lower_first(edit air: Airspace, ways: [Way]) -> Bool {
  claim result == ways.any(way => (old air).has_room_for(way))

  way = ways.first_where(each => air.has_room_for(each)) else return false
  air.lower(way)
}

// The ways that a household would try, best first. A basket looks best against the bare wall
// between two bays, which is also where the awnings have their gaps.
fn ways_down(plot: Plot, household: Household) -> List<Way> {
  claim every way in result { way.holder.is_at_home(plot, household) }

  var ways = List<Way>()
  for cell in household.cells {
    (wall, perch) = (cell.wall.moved(plot.left), plot.perch_of(cell))
    step = basket_reach + 4
    beside = [wall.right, wall.left, perch.right + step, perch.left - step]
    in_front = [perch.right - step, perch.left + step, perch.middle()]
    for x in beside[..] + in_front {
      if perch.left - longest_pole <= x <= perch.right + longest_pole {
        ways.push(way_down(plot, household, cell, x))
      }
    }
  }

  ways
}

// In front of its own perch, a basket is put over the edge by hand, and its way begins underneath.
// Anywhere else it hangs from a pulley.
fn way_down(plot: Plot, household: Household, cell: Cell, x: Int) -> Way {
  proved require household.cells.has(cell)
  claim result.holder.is_at_home(plot, household)

  perch = plot.perch_of(cell)
  is_over_edge = perch.left - basket_reach < x < perch.right + basket_reach
  hook = Point { x, y: if is_over_edge { perch.bottom } else { cell.wall.bottom + 150 } }
  has_arrived = household.luck.about("arrived").happens(40)
  basket = Basket {
    owner: plot.address_of(household),
    bay: cell.bay,
    hand: Point { x: x.clamp(perch.left + 4, perch.right - 4), y: cell.wall.bottom + 122 },
    hook,
    height: if has_arrived {
      within_reach
    } else {
      household.luck.about("height").between(200, hook.y * 2 / 3)
    },
  }

  Way { basket, holder: residents.holding(plot, household, cell, basket) }
}

pub table Obstacle | phrase: Str {
  balcony          | "a balcony"
  awning           | "an awning"
  plants           | "some plants"
  washing          | "some washing"
  flags            | "some flags"
  basket           | "another basket"
  pole             | "a pole"
  neighbor         | "a neighbor"
  sight            | "something on the sidewalk"
}

table obstacle_of(thing: Thing) -> Obstacle {
  :balcony(_, _) => :balcony
  :awning(_)     => :awning
  :plants(_)     => :plants
  :airing(_)     => :washing
  :sight(_, _)   => :sight
}

// What a household's basket would hit first on each of its ways down, with no repeats.
pub fn obstacles(air: Airspace, plot: Plot, household: Household) -> List<Obstacle> {
  hit = ways_down(plot, household).filter_map(way => first_hit(air, way))
  Obstacle.all.filter(obstacle => hit.has(obstacle))
}

fn first_hit(air: Airspace, way: Way) -> Obstacle? {
  (owner, shaft) = (way.basket.owner, way.basket.shaft())
  var all: List<(Obstacle, Box)> =
    (air.fixtures + air.props).map(each => (obstacle_of(each.thing), each.box))
  for line in air.lines {
    all.push((if line.users.is_empty() { :flags } else { :washing }, line.box()))
  }

  for resident in air.residents {
    if resident.home != owner { all.push((:neighbor, resident.box())) }
  }

  // Where two baskets want the same way down, that says more than the pole at the top of it.
  for other in air.baskets {
    is_pole = other.has_pulley() and not other.shaft().overlaps(shaft)
    all.push((if is_pole { :pole } else { :basket }, other.tackle()))
    all.push((:basket, other.shaft()))
  }

  highest = all.filter(((_, box)) => box.overlaps(shaft)).max_by(((_, box)) => box.top)
  if highest is some(found) { return found.0 }
  if air.baskets.any(other => way.blocks(other)) { :basket } else { none }
}
