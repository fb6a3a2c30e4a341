fn widths(bays: Bays) -> List<Int> {
  [bays.left_margin] + bays.all.map(bay => bay.width) + [bays.right_margin]
}

test "spare width is shared between the bays and the margins" {
  expect widths(split(770, :even, 16)) == [40, 230, 230, 230, 40]
  expect widths(split(851, :even, 16)) == [50, 250, 250, 250, 51]
}

test "each rhythm has its own pattern" {
  expect widths(split(930, :close, 16)) == [40, 170, 170, 170, 170, 170, 40]
  expect widths(split(1320, :alternating, 16)) == [40, 300, 170, 300, 170, 300, 40]
  expect widths(split(1060, :centered, 16)) == [40, 170, 170, 300, 170, 170, 40]
  expect widths(split(1140, :bookends, 16)) == [40, 300, 230, 230, 300, 40]
}

test "a bay is added at the very centimeter where it fits" {
  expect split(999, :even, 16).all.map(bay => bay.window) == [100, 100, 100]
  expect split(1000, :even, 16).all.map(bay => bay.window) == [100, 100, 100, 100]
}

test "windows stretch once the limit is reached" {
  expect split(1170, :even, 3).all.map(bay => bay.window) == [150, 150, 150]
}

test "more bays always need more width, so stopping at the first misfit misses nothing" {
  for rhythm in Rhythm.all {
    for count in 1..most_bays { expect rhythm.width_for(count) < rhythm.width_for(count + 1) }
  }
}

test "the last bay ends at the right margin" (width: Width, rhythm: Rhythm, limit: BayLimit) {
  bays = split(width, rhythm, limit)
  expect bays.left_of(bays.all.size) + bays.right_margin == width
}
