// The proofs are about boxes. These tests measure what a real browser draws, to see that it keeps
// to them.
import test_tabs { BrowserTab, css }
import ../helpers { open_street }
import ../rules/airspace { Address }
import ../rules/geometry { Box }
import ../rules/luck { Luck }
import ../rules/sample
import ../rules/street { Street }
import ./baskets
import ./figure { Figure }
import ./people

with test_tabs

// Where the matching elements are drawn, in the street's own centimeters.
fn measured(tab: BrowserTab, street: Street, selector: Str) -> List<Box> {
  (sheet, frame) = (tab.bounding_box(css(".sheet")), street.frame())
  scale = sheet.width / F64(frame.width())
  tab.bounding_boxes(css(".sheet {selector}")).map(box => Box {
    left: frame.left + whole((box.x - sheet.x) / scale),
    right: frame.left + whole((box.x + box.width - sheet.x) / scale),
    top: frame.top - whole((box.y - sheet.y) / scale),
    bottom: frame.top - whole((box.y + box.height - sheet.y) / scale),
  })
}

fn whole(amount: F64) -> Int { amount.round().to_int() else panic("not a length") }

// The parts that stray outside their boxes, each with its box.
fn strays(drawn: [Box], allowed: [Box]) -> List<(Box, Box)> {
  expect drawn.size == allowed.size and drawn.size > 0
  List.filled_by(drawn.size, at => (drawn[at], allowed[at])).filter(((part, box)) => {
    part.left < box.left or part.right > box.right or part.bottom < box.bottom or part.top > box.top
  })
}

// Where these figures are drawn, counting the width of their lines, which the browser leaves out.
fn inked(tab: BrowserTab, street: Street, figures: [Figure]) -> List<Box> {
  var paths = measured(tab, street, ".{figures[0].name} > path").reversed(), found = List<Box>()
  for figure in figures {
    var edges = List<Int>(), levels = List<Int>()
    for mark in figure.marks {
      path = paths.pop() else panic("a mark wasn't drawn")
      half = whole(mark.stroke_width / 2.0)
      edges.extend([path.left - half, path.right + half])
      levels.extend([path.bottom - half, path.top + half])
    }

    (xs, ys) = (edges.sorted(), levels.sorted())
    found.push(Box { left: xs[0], bottom: ys[0], right: xs[xs.size - 1], top: ys[ys.size - 1] })
  }

  expect paths.is_empty()
  found
}

fn busy_street(seed: u32) -> Street {
  houses = if seed == 0 { sample.street().houses } else { Street.invent(Luck { seed }, 8).houses }
  Street { houses, age: 80, neighborliness: 100 }
}

test "all that could block a basket is drawn inside its box, and each basket inside its shaft" {
  set_time_limit(120s)
  street = busy_street(each(0, 1, 2))
  (tab, air) = (open_street(street), Scene(street).air)
  expect strays(measured(tab, street, ".fixtures > g"), air.fixtures.map(it => it.box)) == []
  expect strays(measured(tab, street, ".props > g"), air.props.map(it => it.box)) == []
  expect strays(measured(tab, street, ".lines > g"), air.lines.map(it => it.box())) == []
  expect strays(measured(tab, street, ".basket"), air.baskets.map(it => it.shaft())) == []
}

test "people and poles fill the width of their boxes, and no other household's basket meets them" {
  set_time_limit(120s)

  // In these, a basket's best way would cross a pole, someone with a rope and someone without.
  street = busy_street(each(16, 18))
  (tab, air) = (open_street(street), Scene(street).air)
  bodies = inked(tab, street, air.residents.map(people.resident))
  ropes = inked(tab, street, air.baskets.map(baskets.rope))

  // Each has its home, its box in the rules, and where it's drawn. A rope goes on below its tackle.
  var all = List<(Address, Box, Box)>()
  for at, resident in air.residents { all.push((resident.home, resident.box(), bodies[at])) }
  for at, basket in air.baskets {
    all.push((basket.owner, basket.tackle(), Box { ..ropes[at], bottom: basket.tackle().bottom }))
  }

  expect strays(all.map(it => it.2), all.map(it => it.1)) == []
  expect all.filter(((_, box, ink)) => box.width() > ink.width() + 2) == []
  for at, hanging in measured(tab, street, ".basket") {
    basket = air.baskets[at]
    way = Box { ..hanging, bottom: 0, top: basket.hook.y }
    expect all.filter(((home, _, ink)) => home != basket.owner and ink.overlaps(way)) == []
  }
}

test "as drawn, each balcony has a door on its deck, and there's nothing under any basket" {
  set_time_limit(120s)
  street = busy_street(3)
  tab = open_street(street)
  doors = measured(tab, street, ".balcony-door")
  for balcony in measured(tab, street, ".balcony") {
    expect doors.count(
      door => door.bottom == balcony.bottom + 44
        and balcony.left < door.left
        and door.right < balcony.right
    ) == 1
  }

  others =
    measured(tab, street, ":is(.fixtures, .props, .lines) > g") + measured(tab, street, ".tree")
  baskets = measured(tab, street, ".basket")
  expect baskets.size > 5
  for basket in baskets {
    expect others.filter(other => other.overlaps(Box { ..basket, bottom: 0 })) == []
  }
}
