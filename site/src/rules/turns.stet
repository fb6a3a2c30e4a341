// The households take turns to lower their baskets, each by the first of its ways that has room.
import ./airspace { Airspace, Basket, Way }
import ./baskets { ways_down }
import ./households { Household }
import ./plots { Plot }
import ./residents { Resident, are_those_looking_out }

part proofs/turns

// Each basket's rope is in the hand of someone from its own household, which has no other basket.
pub spec fn are_held(air: Airspace) -> Bool {
  every at, basket in air.baskets {
    air.residents.any(person => person.home == basket.owner and person.hand == basket.hand)
      and every earlier in 0..at { air.baskets[earlier].owner != basket.owner }
  }
}

// Nobody has a basket down unless it's their habit.
pub spec fn are_wanted(air: Airspace, plots: [Plot]) -> Bool {
  every basket in air.baskets {
    any plot in plots {
      any household in plot.households {
        household.habits.basket and plot.address_of(household) == basket.owner
      }
    }
  }
}

// A household that wants to lower a basket has done so, unless each of its ways is stopped.
// `idlers` are the people as they stood before any of them took hold of a rope.
pub spec fn has_had_its_turn(
  plot: Plot,
  household: Household,
  air: Airspace,
  idlers: [Resident],
) -> Bool {
  not household.habits.basket
    or air.baskets.any(basket => basket.owner == plot.address_of(household))
    or if ways_down(plot, household) returns ways {
      every way in ways { is_stopped(way, air, idlers) }
    }
}

// What's on the sidewalk is no excuse, since it's put out after the baskets.
spec fn is_stopped(way: Way, air: Airspace, idlers: [Resident]) -> Bool {
  (owner, shaft) = (way.basket.owner, way.basket.shaft())
  air.fixtures.any(fixture => way.basket.is_blocked_by(fixture))
    or air.props.any(prop => prop.thing is :airing(_) and shaft.overlaps(prop.box))
    or air.lines.any(line => shaft.overlaps(line.box()))
    or air.residents.any(person => person.home != owner and shaft.overlaps(person.box()))
    or idlers.any(person => person.home != owner and shaft.overlaps(person.box()))
    or any other in air.baskets {
      shaft.overlaps(other.shaft())
        or shaft.overlaps(other.tackle())
        or other.shaft().overlaps(way.basket.tackle())
        or other.shaft().overlaps(way.holder.box())
    }
}

pub fn lower_all(edit air: Airspace, plots: [Plot]) {
  proved require air.baskets.is_empty() and are_those_looking_out(air.residents, plots)
  proved require every prop in air.props { prop.thing is :airing(_) }
  proved require every later in 0..plots.size {
    every earlier in 0..later { plots[earlier].house.id != plots[later].house.id }
  }

  claim are_those_looking_out(air.residents, plots) and are_held(air) and are_wanted(air, plots)
  claim every plot in plots {
    every household in plot.households {
      has_had_its_turn(plot, household, air, (old air).residents)
    }
  }

  spec idlers = air.residents
  for at, plot in plots {
    invariant are_those_looking_out(air.residents, plots)
      and are_held(air)
      and are_wanted(air, plots)
    invariant have_only_holders_moved(air, idlers)
      and have_had_their_turns(plots[..at], air, idlers)
    invariant every basket in air.baskets { is_from(basket, plots, at, 0) }

    for turn, household in plot.households {
      invariant are_those_looking_out(air.residents, plots)
        and are_held(air)
        and are_wanted(air, plots)
      invariant have_only_holders_moved(air, idlers)
        and have_had_their_turns(plots[..at], air, idlers)
      invariant every basket in air.baskets { is_from(basket, plots, at, turn) }
      invariant every done in plot.households[..turn] { has_had_its_turn(plot, done, air, idlers) }

      spec before = air
      if household.habits.basket { take_turn(edit air, plot, household) }
      proof turns_stay_taken(plots, before, air, idlers)
    }
  }
}

fn take_turn(edit air: Airspace, plot: Plot, household: Household) {
  proved require every basket in air.baskets { basket.owner != plot.address_of(household) }
  proved require any person in air.residents { person.home == plot.address_of(household) }
  proved require are_held(air) and every prop in air.props { prop.thing is :airing(_) }
  claim are_held(air) and has_had_its_turn(plot, household, air, [])

  // Nothing changes but this household's basket and whoever holds it.
  spec home = plot.address_of(household)
  spec before = old air
  claim every basket in before.baskets { air.baskets.has(basket) }
  claim every basket in air.baskets { basket.owner == home or before.baskets.has(basket) }
  claim air.residents == before.residents or any basket in air.baskets { basket.owner == home }
  claim air.residents.size == before.residents.size
  claim every at, person in air.residents {
    person == before.residents[at]
      or (before.residents[at].home == home and person.is_at_home(plot, household))
  }

  _ = lower_first(edit air, ways_down(plot, household))
}

// A household only goes without its basket if every way is blocked.
fn lower_first(edit air: Airspace, ways: [Way]) -> Bool {
  claim result == ways.any(way => (old air).has_room_for(way))

  way = ways.first_where(each => air.has_room_for(each)) else return false
  air.lower(way)
}
