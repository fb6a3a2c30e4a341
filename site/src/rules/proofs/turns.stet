// What stays true from one household's turn to the next.
part of turns

// The basket is from a house before `plots[at]`, or from one of that one's first households.
spec fn is_from(basket: Basket, plots: [Plot], at: Int, turn: Int) -> Bool {
  (any earlier in 0..at { plots[earlier].house.id == basket.owner.house })
    or any earlier in 0..turn {
      plots[at].address_of(plots[at].households[earlier]) == basket.owner
    }
}

spec fn have_only_holders_moved(air: Airspace, idlers: [Resident]) -> Bool {
  every person in air.residents {
    idlers.has(person) or any basket in air.baskets { basket.owner == person.home }
  }
}

spec fn have_had_their_turns(plots: [Plot], air: Airspace, idlers: [Resident]) -> Bool {
  every plot in plots {
    every household in plot.households { has_had_its_turn(plot, household, air, idlers) }
  }
}

// Nothing is taken out of the airspace, and people move only once, so a way that was stopped stays
// stopped.
pub proof fn turns_stay_taken(
  plots: [Plot],
  before: Airspace,
  after: Airspace,
  idlers: [Resident],
) {
  require before.fixtures == after.fixtures and before.lines == after.lines
  require every prop in before.props { after.props.has(prop) }
  require every basket in before.baskets { after.baskets.has(basket) }
  require every person in before.residents { after.residents.has(person) or idlers.has(person) }
  claim every plot in plots {
    every household in plot.households {
      if has_had_its_turn(plot, household, before, idlers) {
        has_had_its_turn(plot, household, after, idlers)
      }
    }
  }
}
