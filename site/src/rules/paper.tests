import ./banner { Sizes }
import ./luck { Luck }

test "a picture that's a little wide for its paper fills the width" {
  paper = Paper {
    frame: Box { left: -100, bottom: 0, right: 900, top: 490 },
    width: 100,
    height: 50,
  }

  expect paper.x_at(0) == -100.0 and paper.x_at(100) == 900.0 and paper.extent(50) == 500.0
  expect paper.enclose(0, 200) == (10, 30) and paper.enclose(-1, 201) == (9, 31)
}

test "one that's a little narrow fills the height, and is centered" {
  paper = Paper {
    frame: Box { left: -100, bottom: 0, right: 892, top: 500 },
    width: 100,
    height: 50,
  }

  expect paper.x_at(0) == -104.0 and paper.x_at(100) == 896.0 and paper.extent(50) == 500.0
  expect paper.enclose(-4, 196) == (10, 30) and paper.enclose(-5, 197) == (9, 31)
}

test "a stretch is enclosed by the nearest millimeters that show all of it" (luck: Luck) {
  sizes = Sizes { height: luck.about("height").pick([5, 6, 17, 60, 700, 5000]) }
  paper = Paper(Street { ..Street.invent(luck, 8), sizes })
  left = luck.about("left").between(0, 5000)
  (from, to) = paper.enclose(left, left + 40)
  expect paper.x_at(from) <= F64(left) + 1e-9 < paper.x_at(from + 1)
  expect paper.x_at(to - 1) < F64(left + 40) - 1e-9 <= paper.x_at(to)
}

test "a bleed is painted on every side, past the sliver that centering leaves" {
  paper = Paper {
    frame: Box { left: -100, bottom: 0, right: 892, top: 500 },
    width: 100,
    height: 50,
  }

  expect paper.painted() == paper.frame
  expect Paper { ..paper, bleed: 3 }.painted()
    == Box { left: -134, bottom: -30, right: 926, top: 530 }
}
