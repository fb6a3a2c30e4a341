import ../rules/street { Dial, Street }

test "any house can be drawn, and the parts of a layer all have their own ids" (
  house: House,
  age: Dial,
  neighborliness: Dial,
  light: Light,
) {
  for each_layer in of(Scene(Street { houses: [house], age, neighborliness, light })) {
    expect Set.of(each_layer.parts.map(placed => placed.id)).size == each_layer.parts.size
    for placed in each_layer.parts { expect not placed.part.figures(light).is_empty() }
  }
}
