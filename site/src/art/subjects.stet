// Finds what a seam shouldn't cut: people, dogs, baskets and the signs' lettering.
import ../rules/airspace { Fixture }
import ../rules/geometry { Box }
import ../rules/panels { Span, Subject }
import ../rules/paper { Paper }
import ../rules/scene { Scene }
import ./houses

// Where a subject is along the street, in centimeters.
pub data Sighting { subject: Subject, left: Int, right: Int }

// Each has all of what's drawn, and at most 20 cm to spare.
pub fn find(scene: Scene) -> List<Sighting> {
  claim every resident in scene.air.residents { covers(result, :person, resident.box()) }
  claim every basket in scene.air.baskets { covers(result, :basket, basket.shaft()) }

  residents = scene.air.residents.map(resident => across(:person, resident.box()))
  baskets = scene.air.baskets.map(basket => across(:basket, basket.shaft()))
  signs = scene.plots.flat_map(plot => {
    houses.signs(plot.house, plot.facade).map(sign => {
      (middle, reach) = (plot.left + sign.x, sign.reach())
      Sighting { subject: :lettering, left: middle - reach, right: middle + reach }
    })
  })

  residents + baskets + scene.air.props.flat_map(on_sidewalk) + signs
}

// Where each falls on the paper.
pub fn printed(found: [Sighting], paper: Paper) -> List<Span> {
  found.map(sighting => {
    (left, right) = paper.enclose(sighting.left, sighting.right)
    Span { subject: sighting.subject, left, right }
  })
}

spec fn covers(found: [Sighting], subject: Subject, box: Box) -> Bool {
  any sighting in found {
    sighting.subject == subject and sighting.left <= box.left and box.right <= sighting.right
  }
}

fn across(subject: Subject, box: Box) -> Sighting {
  Sighting { subject, left: box.left, right: box.right }
}

fn on_sidewalk(prop: Fixture) -> List<Sighting> {
  :sight(sight, _) = prop.thing else return []
  box = prop.box
  match sight {
    :walker | :gossips | :helper_on_left | :helper_on_right => [across(:person, box)]

    // The leash between them is a rope.
    :dog_walker => [
      across(:person, Box { ..box, right: box.middle() - 12 }),
      across(:dog, Box { ..box, left: box.middle() + 6 }),
    ]
    :lamp | :bicycle | :scooter | :coffee_table => []
  }
}
