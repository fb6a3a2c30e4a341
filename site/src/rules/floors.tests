fn heights(floors: Floors) -> List<Int> {
  [floors.ground] + floors.upper.map(floor => floor.height) + [floors.crown]
}

test "each way of stacking has its own floors" {
  expect heights(split(1460, :even)) == [420, 320, 320, 320, 80]
  expect heights(split(1450, :grand)) == [420, 390, 280, 280, 80]
  expect heights(split(2130, :tapering)) == [420, 390, 355, 320, 285, 280, 80]
  expect heights(split(1280, :lofty)) == [420, 390, 390, 80]
  expect heights(split(1060, :modest)) == [420, 280, 280, 80]
}

test "height that's too little for another floor is shared out" {
  expect heights(split(1459, :even)) == [499, 399, 399, 162]
}

test "raising a house never takes a floor away" (a: Height, b: Height, stacking: Stacking) {
  expect split(min(a, b), stacking).upper.size <= split(max(a, b), stacking).upper.size
}
