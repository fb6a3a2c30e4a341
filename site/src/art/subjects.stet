// Finds what a seam shouldn't cut: people, dogs, baskets and the signs' lettering.
import ../rules/airspace { Fixture }
import ../rules/geometry { Box }
import ../rules/panels { Span, Subject }
import ../rules/paper { Paper }
import ../rules/scene { Scene }
import ./houses

// These are measured along the street. Each has all of what's drawn, and at most 20 cm to spare.
pub fn find(scene: Scene) -> List<Span> {
  claim every resident in scene.air.residents { covers(result, :person, resident.box()) }
  claim every basket in scene.air.baskets { covers(result, :basket, basket.shaft()) }

  residents = scene.air.residents.map(resident => across(:person, resident.box()))
  baskets = scene.air.baskets.map(basket => across(:basket, basket.shaft()))
  signs = scene.plots.flat_map(plot => {
    houses.signs(plot.house, plot.facade).map(sign => {
      (middle, reach) = (plot.left + sign.x, sign.reach())
      Span { subject: :lettering, left: middle - reach, right: middle + reach }
    })
  })

  residents + baskets + scene.air.props.flat_map(on_sidewalk) + signs
}

// The same, in millimeters from the banner's left edge.
pub fn printed(found: [Span], paper: Paper) -> List<Span> {
  found.map(span => {
    (left, right) = paper.enclose(span.left, span.right)
    Span { ..span, left, right }
  })
}

spec fn covers(spans: [Span], subject: Subject, box: Box) -> Bool {
  any span in spans {
    span.subject == subject and span.left <= box.left and box.right <= span.right
  }
}

fn across(subject: Subject, box: Box) -> Span { Span { subject, left: box.left, right: box.right } }

fn on_sidewalk(prop: Fixture) -> List<Span> {
  :sight(sight, _) = prop.thing else return []
  box = prop.box
  match sight {
    :walker | :gossips | :helper_on_left | :helper_on_right => [across(:person, box)]

    // The leash between them is a rope.
    :dog_walker => [
      across(:person, Box { ..box, right: box.middle() - 12 }),
      across(:dog, Box { ..box, left: box.middle() + 6 }),
    ]
    :lamp | :bicycle | :scooter | :coffee_table => []
  }
}
