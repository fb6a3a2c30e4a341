// The proofs are about boxes. These tests measure what a real browser draws, to see that it keeps
// to them.
import test_tabs { BrowserTab, css }
import ../helpers { open_street }
import ../rules/airspace { Address }
import ../rules/bays { least_width, most_bays, most_width }
import ../rules/facade { Opening }
import ../rules/floors { least_height, most_height }
import ../rules/geometry { Box }
import ../rules/house { Apartment, Balconies, Cornice, Habits, Railing, Window }
import ../rules/luck { Luck }
import ../rules/panels { Subject }
import ../rules/sample
import ../rules/street { Street }
import ./baskets
import ./figure { Figure }
import ./fixtures
import ./people
import ./subjects

with test_tabs

// Where the matching elements are drawn, in the street's own centimeters.
fn measured(tab: BrowserTab, street: Street, selector: Str) -> List<Box> {
  (sheet, frame) = (tab.bounding_box(css(".sheet")), street.frame())
  scale = sheet.width / F64(frame.width())
  tab.bounding_boxes(css(".sheet {selector}")).map(box => Box {
    left: frame.left + whole((box.x - sheet.x) / scale),
    right: frame.left + whole((box.x + box.width - sheet.x) / scale),
    top: frame.top - whole((box.y - sheet.y) / scale),
    bottom: frame.top - whole((box.y + box.height - sheet.y) / scale),
  })
}

fn whole(amount: F64) -> Int { amount.round().to_int() else panic("not a length") }

// The parts that stray outside their boxes, each with its box.
fn strays(drawn: [Box], allowed: [Box]) -> List<(Box, Box)> {
  expect drawn.size == allowed.size and drawn.size > 0
  List.filled_by(drawn.size, at => (drawn[at], allowed[at])).filter(((part, box)) => {
    part.left < box.left or part.right > box.right or part.bottom < box.bottom or part.top > box.top
  })
}

// Where these figures are drawn, counting the width of their lines, which the browser leaves out.
fn inked(tab: BrowserTab, street: Street, figures: [Figure]) -> List<Box> {
  var paths = measured(tab, street, ".{figures[0].name} > path").reversed(), found = List<Box>()
  for figure in figures {
    var edges = List<Int>(), levels = List<Int>()
    for mark in figure.marks {
      path = paths.pop() else panic("a mark wasn't drawn")
      half = whole(mark.stroke_width / 2.0)
      edges.extend([path.left - half, path.right + half])
      levels.extend([path.bottom - half, path.top + half])
    }

    (xs, ys) = (edges.sorted(), levels.sorted())
    found.push(Box { left: xs[0], bottom: ys[0], right: xs[xs.size - 1], top: ys[ys.size - 1] })
  }

  expect paths.is_empty()
  found
}

fn busy_street(seed: u32) -> Street {
  houses = if seed == 0 { sample.street().houses } else { Street.invent(Luck { seed }, 8).houses }
  Street { houses, age: 80, neighborliness: 100 }
}

// Six old houses at the limits of their size, most of them with stretched windows. Each seed gives
// each size other parts and other neighbors. The lower households on the left all have baskets.
fn extreme_street(seed: u32) -> Street {
  sizes = [
    (least_width, least_height, most_bays),
    (most_width, most_height, 1),
    (least_width, most_height, 1),
    (most_width, least_height, most_bays),
    (most_width, 1460, 3),
    (777, most_height, 2),
  ]

  var houses = Street.invent(Luck { seed }, sizes.size).houses
  for at, edit house in houses {
    turn = at + seed
    (house.width, house.height, house.bay_limit) = sizes[turn % sizes.size]
    house.alley = [0, 800, 1, 150][at % 4]
    house.balconies = Balconies.all[(at + 2 * seed) % Balconies.all.size]
    house.cornice = Cornice.all[at % Cornice.all.size]
    house.railing = Railing.all[(turn + seed) % Railing.all.size]
    house.window = Window.all[at % Window.all.size]
    for level in 0..3 {
      habits = Habits { basket: true, plants: level == 1, washing: level == 2, shutters: true }
      house.choose_habits(Apartment { level, unit: 0 }, habits)
    }
  }

  Street { houses, age: 100, neighborliness: 100 }
}

// Four busy streets of ordinary houses, and then four of extreme ones.
const street_count = 8

fn street_number(number: u32) -> Street {
  if number < 4 { busy_street(number) } else { extreme_street(number) }
}

test "all that could block a basket is drawn inside its box, and each basket inside its shaft" {
  set_time_limit(300s)
  street = street_number(u32(each(0..street_count)))
  (tab, air) = (open_street(street), Scene(street).air)
  expect strays(measured(tab, street, ".fixtures > g"), air.fixtures.map(it => it.box)) == []
  expect strays(measured(tab, street, ".props > g"), air.props.map(it => it.box)) == []
  expect strays(measured(tab, street, ".lines > g"), air.lines.map(it => it.box())) == []
  expect strays(measured(tab, street, ".basket"), air.baskets.map(it => it.shaft())) == []
}

test "people and poles fill the width of their boxes, and no other household's basket meets them" {
  set_time_limit(300s)

  // In the busy ones, a basket's best way would cross a pole, someone with a rope and someone
  // without.
  street = each(busy_street(16), busy_street(18), extreme_street(4), extreme_street(5))
  (tab, air) = (open_street(street), Scene(street).air)
  bodies = inked(tab, street, air.residents.map(people.resident))
  ropes = inked(tab, street, air.baskets.map(baskets.rope))

  // Each has its home, its box in the rules, and where it's drawn. A rope goes on below its tackle.
  var all = List<(Address, Box, Box)>()
  for at, resident in air.residents { all.push((resident.home, resident.box(), bodies[at])) }
  for at, basket in air.baskets {
    all.push((basket.owner, basket.tackle(), Box { ..ropes[at], bottom: basket.tackle().bottom }))
  }

  expect strays(all.map(it => it.2), all.map(it => it.1)) == []
  expect all.filter(((_, box, ink)) => box.width() > ink.width() + 2) == []
  for at, hanging in measured(tab, street, ".basket") {
    basket = air.baskets[at]
    way = Box { ..hanging, bottom: 0, top: ropes[at].top }
    expect all.filter(((home, _, ink)) => home != basket.owner and ink.overlaps(way)) == []
  }
}

test "as drawn, each balcony has a door on its deck, and nothing is in any basket's way" {
  set_time_limit(300s)
  street = street_number(u32(each(0..street_count)))
  tab = open_street(street)
  (doors, balconies) = (measured(tab, street, ".balcony-door"), measured(tab, street, ".balcony"))
  expect doors.size == balconies.size
  for balcony in balconies {
    expect doors.count(
      door => door.bottom == balcony.bottom + 44
        and balcony.left < door.left
        and door.right < balcony.right
    ) == 1
  }

  others =
    measured(tab, street, ":is(.fixtures, .props, .lines) > g") + measured(tab, street, ".tree")
  (baskets, ropes) = (measured(tab, street, ".basket"), measured(tab, street, ".rope"))
  expect baskets.size > 5
  for at, basket in baskets {
    way = Box { ..basket, bottom: 0, top: ropes[at].top }

    // It may be put over a balcony, if its rope starts at the rail and none of it is past the end.
    railing = balconies.first_where(
      it => 0 < way.top - it.top < 30 and it.left <= way.left and way.right <= it.right
    )
    expect others.filter(other => other.overlaps(way) and other != railing) == []
  }
}

test "each wall, cornice, window and door is drawn just where the rules put it, and none is cut off" {
  set_time_limit(300s)
  street = street_number(u32(each(0..street_count)))
  (tab, plots) = (open_street(street), Scene(street).plots)
  expect measured(tab, street, ".wall > :first-child") == plots.map(plot => plot.outline())
  for at, cornice in measured(tab, street, ".cornice") {
    wall = plots[at].outline()
    expect cornice.bottom == wall.top - 84 and cornice.middle() == wall.middle()
  }

  for (opening, selector) in [(Opening.window, ".window"), (Opening.door, ".balcony-door")] {
    frames = plots.flat_map(plot => {
      plot.facade.cells.filter(it => it.opening == opening).map(it => it.frame.moved(plot.left))
    })

    // One of an opening's paths is its glass, which fills the frame.
    shapes = Set.of(measured(tab, street, "{selector} > path"))
    expect tab.count(css(".sheet {selector}")) == frames.size
    expect frames.filter(frame => not shapes.has(frame)) == []
  }

  parts = measured(tab, street, ":is(.houses, .fixtures, .props, .tree) > *")
  expect strays(parts, List.filled(parts.size, street.frame())) == []
}

// Anything that sticks out has to be in the airspace, or a basket could go through it.
test "nothing that's drawn flat on a house reaches past its walls" {
  set_time_limit(300s)
  street = street_number(u32(each(0..street_count)))
  houses = measured(open_street(street), street, ".houses > g")

  // A leaf of ivy may curl a centimeter round the corner.
  walls = Scene(street).plots
    .map(plot => Box { ..street.frame(), left: plot.left - 1, right: plot.right() + 1 })
  expect strays(houses, walls) == []
}

// Whether a peg is at the end of one of these, and between its underside and its top.
fn is_on_an_end(x: Int, y: Int, perches: [Box]) -> Bool {
  perches.any(
    it => min((x - it.left).abs(), (x - it.right).abs()) <= 1 and it.bottom <= y <= it.top
  )
}

test "as drawn, both pegs of each line are at the end of a sill or a balcony" {
  set_time_limit(300s)
  street = street_number(u32(each(0..street_count)))
  tab = open_street(street)

  // A sill has 36 cm for a window box, and a peg is drawn 5 cm under its tie.
  sills =
    measured(tab, street, ".window > :last-child").map(it => Box { ..it, bottom: it.top - 41 })
  perches = sills + measured(tab, street, ".balcony")

  // One path has both pegs, each 4 cm in radius. Either may be the higher.
  pegs = measured(tab, street, ".lines > g > g > :last-child")
  expect pegs.size == Scene(street).air.lines.size
  expect pegs.filter(both => {
    (low, high) = (both.bottom + 4, both.top - 4)
    not [(low, high), (high, low)].any(((from, to)) => {
      is_on_an_end(both.left, from, perches) and is_on_an_end(both.right, to, perches)
    })
  }) == []
}

// Where each figure of a kind is drawn. A dog's first mark is its leash, which may be cut.
fn drawn_subjects(tab: BrowserTab, scene: Scene, subject: Subject) -> List<Box> {
  (street, air) = (scene.street, scene.air)
  match subject {
    :person => {
      props = air.props.flat_map(prop => fixtures.draw(prop, 0))
      inked(tab, street, air.residents.map(people.resident))
        + inked(tab, street, props.filter(figure => figure.name == "passerby"))
    }
    :dog if tab.count(css(".sheet .dog")) == 0 => []
    :dog => measured(tab, street, ".dog > :not(:first-child)")
    :basket => measured(tab, street, ".basket")
    :lettering if tab.count(css(".sheet text")) == 0 => []
    :lettering => measured(tab, street, "text")
  }
}

test "seams keep clear of all of each person, dog, basket and sign, and of 20 cm more at most" {
  set_time_limit(300s)
  number = u32(each(0..street_count))
  street = street_number(number)
  (tab, scene) = (open_street(street), Scene(street))
  for subject in Subject.all {
    found = subjects.find(scene).filter(it => it.subject == subject)
    boxes = drawn_subjects(tab, scene, subject)

    // Some streets have no dog or no shop, but this one has every kind.
    if number == 2 { expect boxes.size > 0 }
    expect boxes.filter(box => not found.any(it => it.left <= box.left and box.right <= it.right))
      == []
    for sighting in found {
      for x in sighting.left..=sighting.right {
        expect boxes.any(box => box.left - 20 <= x <= box.right + 20)
      }
    }
  }
}
