import ../rules/geometry { Point }
import ../rules/luck { Luck }
import ../rules/street { Dial, Street }

test "any house can be drawn, and the parts of a layer all have their own ids" (
  house: House,
  age: Dial,
  neighborliness: Dial,
  light: Light,
) {
  for each_layer in of(Scene(Street { houses: [house], age, neighborliness, light })) {
    expect Set.of(each_layer.parts.map(placed => placed.id)).size == each_layer.parts.size
    for placed in each_layer.parts { expect not placed.part.figures(light).is_empty() }
  }
}

// Where the figures with this name have their origins, along the whole street.
fn origins(scene: Scene, name: Str) -> Set<Point> {
  var found = Set<Point>()
  for placed in of(scene).flat_map(each_layer => each_layer.parts) {
    for figure in placed.part.figures(:noon) {
      if figure.name == name { _ = found.add(Point { x: placed.x + figure.x, y: figure.y }) }
    }
  }

  found
}

test "a household's shutters, plants and washing are drawn at its apartment, if it has them" (
  house: House,
  luck: Luck,
  neighborliness: Dial,
) {
  set_time_limit(120s)
  houses: List<House> = [House.invent(1, luck), House { ..house, id: 2 }]
  scene = Scene(Street { houses, neighborliness })
  (shutters, plants) = (origins(scene, "shutters"), origins(scene, "plants"))
  hung = origins(scene, "washing")
  for plot in scene.plots {
    for household in plot.households {
      var has_washing = scene.air.lines.any(line => {
        line.users.has(plot.address_of(household))
          and hung.has(Point { x: line.from.x, y: line.from.y - 5 })
      })

      for cell in household.cells {
        (frame, perch) = (cell.frame.moved(plot.left), plot.perch_of(cell))
        expect shutters.has(Point { x: frame.left, y: frame.bottom }) == household.habits.shutters
        expect plants.has(Point { x: perch.left, y: perch.bottom }) == household.habits.plants
        if hung.has(Point { x: perch.left, y: perch.top - 8 }) { has_washing = true }
      }

      expect has_washing == household.habits.washing
    }
  }
}
