// Works out everything that's in the picture from the illustrator's design.
import ./airspace { Airspace }
import ./baskets
import ./laundry
import ./plots { Plot }
import ./residents
import ./sidewalk
import ./street { Street }

pub type Scene {
  pub readonly street: Street,
  pub readonly plots: List<Plot>,
  pub readonly air: Airspace,
}
  // The plots are the street's houses, in order, each one an alley's width from the one before.
  claim @plots.size == @street.houses.size
  claim every at, plot in @plots { plot.house == @street.houses[at] }
  claim @plots[0].left == 0
  claim every at in 1..@plots.size {
    @plots[at].left == @plots[at - 1].left + @plots[at - 1].house.width + @plots[at - 1].house.alley
  }

pub fn Scene.new(street: Street) -> Scene {
  claim result.street == street

  // The airspace knows of every balcony on the street, so no basket passes through one.
  claim every plot in result.plots {
    every cell in plot.facade.cells {
      if cell.balcony is some(box) {
        every basket in result.air.baskets { not basket.shaft().overlaps(box.moved(plot.left)) }
      }
    }
  }

  plots = List.filled_by(
    street.houses.size,
    at => Plot(street.houses[at], street.left_of(at), street.neighborliness),
  )
  var air = Airspace(plots.flat_map(plot => plot.fixtures()), residents: residents.find(plots))
  laundry.hang_out(edit air, plots, street.neighborliness)
  baskets.lower_all(edit air, plots)
  sidewalk.fill(edit air, plots, street.neighborliness)
  Scene { street, plots, air }
}
