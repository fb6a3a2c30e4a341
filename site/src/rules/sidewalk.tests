import ./sample
import ./scene { Scene }
import ./street { Street }

fn sights(street: Street) -> List<Fixture> {
  Scene(street).air.props.filter(prop => prop.thing is :sight(_, _))
}

test "a neighborly street is busier" {
  quiet = sights(Street { ..sample.street(), neighborliness: 0 })
  expect sights(Street { ..sample.street(), neighborliness: 100 }).size > 2 * quiet.size
}

test "everything on the sidewalk has a place of its own, inside the picture" (luck: Luck) {
  street = Street { ..Street.invent(luck, 3), neighborliness: 100 }
  all = sights(street)
  for at, sight in all {
    expect street.frame().left < sight.box.left and sight.box.right < street.frame().right
    expect not all[..at].any(other => other.box.overlaps(sight.box))
  }
}
