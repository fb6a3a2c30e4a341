// Works out everything that's in the picture from the illustrator's design.
import ./airspace { Airspace, Fixture }
import ./laundry
import ./plots { Plot }
import ./residents
import ./sidewalk
import ./street { Street, ids_differ }
import ./turns

pub type Scene {
  pub readonly street: Street,
  pub readonly plots: List<Plot>,
  pub readonly air: Airspace,
}
  // The plots are the street's houses, in order, each one an alley's width from the one before.
  claim @plots.size == @street.houses.size
  claim every at, plot in @plots { plot.house == @street.houses[at] }
  claim @plots[0].left == 0
  claim every at in 1..@plots.size {
    @plots[at].left == @plots[at - 1].left + @plots[at - 1].house.width + @plots[at - 1].house.alley
  }
  claim @plots[@plots.size - 1].right() == @street.length()
  // Balconies are drawn from the airspace. Each one there is a cell's, and so has a door.
  claim every fixture in @air.fixtures {
    if fixture.thing is :balcony(_, _) {
      any plot in @plots {
        any cell in plot.facade.cells { plot.is_balcony_of(fixture, cell) }
      }
    }
  }
  // Each cell's balcony is there too, so no door is drawn without one.
  claim every plot in @plots {
    every cell in plot.facade.cells {
      if cell.balcony is not none {
        any fixture in @air.fixtures { plot.is_balcony_of(fixture, cell) }
      }
    }
  }
  // A household with plants has some at each of its windows and balconies.
  claim every plot in @plots {
    every household in plot.households {
      if household.habits.plants {
        every cell in household.cells { plot.has_flowers_in(@air.fixtures, cell) }
      }
    }
  }
  // Every line runs from left to right, and both of its ends are tied to a sill or a balcony.
  claim every line in @air.lines { laundry.is_tied(line, @plots) }
  // People are drawn from the airspace too, which has everyone who's looking out.
  claim residents.are_those_looking_out(@air.residents, @plots)
  // Each basket's rope is in the hand of someone from its own household, which has no other basket.
  claim turns.are_held(@air)
  claim turns.are_wanted(@air, @plots)
  // A household's basket only stays indoors if something stops each of its ways down.
  claim if residents.find(@plots) returns idlers {
    every plot in @plots {
      every household in plot.households { turns.has_had_its_turn(plot, household, @air, idlers) }
    }
  }

// This says what must never happen in terms of what's drawn. Whoever is on a balcony has a door
// behind them, at the level of the deck, and that door is some household's.
pub proof fn nobody_is_stranded_on_a_balcony(scene: Scene, balcony: Fixture) {
  require (scene.air.fixtures + scene.air.props).has(balcony) and balcony.thing is :balcony(_, _)
  claim any plot in scene.plots {
    any household in plot.households {
      any cell in household.cells {
        cell.opening == :door
          and cell.frame.bottom == balcony.box.bottom + 45
          and balcony.box.left <= plot.left + cell.frame.left
          and plot.left + cell.frame.right <= balcony.box.right
      }
    }
  }
}

pub fn Scene.new(street: Street) -> Scene {
  claim result.street == street

  // The airspace knows of every balcony on the street, so no basket crosses one, unless it's
  // put over that one's railing.
  claim every plot in result.plots {
    every cell in plot.facade.cells {
      if cell.balcony is some(box) {
        every basket in result.air.baskets {
          not basket.shaft().overlaps(box.moved(plot.left))
            or (0 <= basket.hand.y - box.top <= 30
              and box.left + 20 <= basket.hook.x - plot.left <= box.right - 20)
        }
      }
    }
  }

  plots = List.filled_by(
    street.houses.size,
    at => Plot(street.houses[at], street.left_of(at), street.neighborliness),
  )
  var air = Airspace(plots.flat_map(plot => plot.fixtures()), residents: residents.find(plots))
  prove every plot in plots {
    every fixture in plot.fixtures() { air.fixtures.has(fixture) }
  }

  prove every plot in plots {
    every cell in plot.facade.cells {
      if cell.balcony is not none {
        any fixture in air.fixtures { plot.is_balcony_of(fixture, cell) }
      }
    }
  }

  prove every plot in plots {
    every household in plot.households {
      if household.habits.plants {
        every cell in household.cells { plot.has_flowers_in(air.fixtures, cell) }
      }
    }
  }

  laundry.hang_out(edit air, plots, street.neighborliness)
  proof ids_differ(street)
  spec idlers = air.residents
  turns.lower_all(edit air, plots)
  spec before = air
  sidewalk.fill(edit air, plots, street.neighborliness)
  proof turns.turns_stay_taken(plots, before, air, idlers)
  Scene { street, plots, air }
}
