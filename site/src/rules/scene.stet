// Works out everything that's in the picture from the illustrator's design.
import ./airspace { Airspace }
import ./baskets
import ./laundry
import ./plots { Plot }
import ./residents
import ./sidewalk
import ./street { Street }

pub data Scene { street: Street, plots: List<Plot>, air: Airspace }

pub fn Scene.new(street: Street) -> Scene {
  // The airspace knows of every balcony on the street, so no basket passes through one.
  claim every plot in result.plots {
    every cell in plot.facade.cells {
      if cell.balcony is some(box) {
        every basket in result.air.baskets { not basket.shaft().overlaps(box.moved(plot.left)) }
      }
    }
  }

  plots = List.filled_by(
    street.houses.size,
    at => Plot(street.houses[at], street.left_of(at), street.neighborliness),
  )
  var air = Airspace(plots.flat_map(plot => plot.fixtures()), residents: residents.find(plots))
  laundry.hang_out(edit air, plots, street.neighborliness)
  baskets.lower_all(edit air, plots)
  sidewalk.fill(edit air, plots, street.neighborliness)
  Scene { street, plots, air }
}
