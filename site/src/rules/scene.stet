// Works out everything that's in the picture from the illustrator's design.
import ./airspace { Airspace }
import ./laundry
import ./plots { Plot }
import ./street { Street }

pub data Scene { street: Street, plots: List<Plot>, air: Airspace }

pub fn Scene.new(street: Street) -> Scene {
  plots = List.filled_by(
    street.houses.size,
    at => Plot(street.houses[at], street.left_of(at), street.neighborliness),
  )
  var air = Airspace(plots.flat_map(plot => plot.fixtures()))
  laundry.hang_out(edit air, plots, street.neighborliness)
  Scene { street, plots, air }
}
