// The proofs are about boxes. These tests measure what a real browser draws, to see that it keeps
// to them.
import test_tabs { BrowserTab, css }
import ../helpers { open_street }
import ../rules/geometry { Box }
import ../rules/luck { Luck }
import ../rules/sample
import ../rules/street { Street }

with test_tabs

// Where the matching elements are drawn, in the street's own centimeters.
fn measured(tab: BrowserTab, street: Street, selector: Str) -> List<Box> {
  (sheet, frame) = (tab.bounding_box(css(".sheet")), street.frame())
  scale = sheet.width / F64(frame.width())
  tab.bounding_boxes(css(".sheet {selector}")).map(box => Box {
    left: frame.left + whole((box.x - sheet.x) / scale),
    right: frame.left + whole((box.x + box.width - sheet.x) / scale),
    top: frame.top - whole((box.y - sheet.y) / scale),
    bottom: frame.top - whole((box.y + box.height - sheet.y) / scale),
  })
}

fn whole(amount: F64) -> Int { amount.round().to_int() else panic("not a length") }

// The parts that stray outside their boxes, each with its box.
fn strays(drawn: [Box], allowed: [Box]) -> List<(Box, Box)> {
  expect drawn.size == allowed.size and drawn.size > 0
  List.filled_by(drawn.size, at => (drawn[at], allowed[at])).filter(((part, box)) => {
    part.left < box.left or part.right > box.right or part.bottom < box.bottom or part.top > box.top
  })
}

fn busy_street(seed: u32) -> Street {
  houses = if seed == 0 { sample.street().houses } else { Street.invent(Luck { seed }, 8).houses }
  Street { houses, age: 80, neighborliness: 100 }
}

test "all that could block a basket is drawn inside its box, and each basket inside its shaft" {
  set_time_limit(120s)
  street = busy_street(each(0, 1, 2))
  (tab, air) = (open_street(street), Scene(street).air)
  expect strays(measured(tab, street, ".fixtures > g"), air.fixtures.map(it => it.box)) == []
  expect strays(measured(tab, street, ".props > g"), air.props.map(it => it.box)) == []
  expect strays(measured(tab, street, ".lines > g"), air.lines.map(it => it.box())) == []
  expect strays(measured(tab, street, ".basket"), air.baskets.map(it => it.shaft())) == []
}

test "as drawn, each balcony has a door on its deck, and there's nothing under any basket" {
  set_time_limit(120s)
  street = busy_street(3)
  tab = open_street(street)
  doors = measured(tab, street, ".balcony-door")
  for balcony in measured(tab, street, ".balcony") {
    expect doors.count(
      door => door.bottom == balcony.bottom + 44
        and balcony.left < door.left
        and door.right < balcony.right
    ) == 1
  }

  others =
    measured(tab, street, ":is(.fixtures, .props, .lines) > g") + measured(tab, street, ".tree")
  baskets = measured(tab, street, ".basket")
  expect baskets.size > 5
  for basket in baskets {
    expect others.filter(other => other.overlaps(Box { ..basket, bottom: 0 })) == []
  }
}
