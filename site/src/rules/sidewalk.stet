// Puts lamps, people and their things on the sidewalk. They come last, and keep out of the way of
// the baskets.
import ./airspace { Airspace, Basket, Fixture, Sight, basket_reach }
import ./baskets { within_reach }
import ./geometry { Box }
import ./luck { Luck }
import ./plots { Plot }

// Things stand a little in front of the wall, which is lower down in the picture.
const footing = -34

pub fn fill(edit air: Airspace, plots: [Plot], neighborliness: Int) {
  claim every prop in (old air).props { air.props.has(prop) }

  arrived = air.baskets.filter(basket => basket.height == within_reach)
  for basket in arrived { meet(edit air, basket) }
  for at, plot in plots {
    if at > 0 {
      _ = stand(edit air, :lamp, plot.left - Sight.lamp.width / 2, plot.house.luck)
    }

    for x in 40..plot.house.width + plot.house.alley - 100 by 110 {
      if at + 1 == plots.size and x > plot.house.width - 100 { break }
      luck = plot.house.luck.about("sidewalk").at(x)
      if luck.happens(8 + neighborliness * 2 / 5) {
        _ = stand(edit air, passing_sight(luck), plot.left + x, luck)
      }
    }
  }
}

fn passing_sight(luck: Luck) -> Sight {
  luck.about("sight").pick([
    Sight.walker,
    :walker,
    :walker,
    :gossips,
    :dog_walker,
    :bicycle,
    :scooter,
    :coffee_table,
  ])
}

// Someone waits beside a basket that has come all the way down.
fn meet(edit air: Airspace, basket: Basket) {
  luck = Luck { seed: 3 }.at(basket.owner.house).at(basket.bay)
  if stand(
    edit air,
    :helper_on_left,
    basket.hook.x - basket_reach - Sight.helper_on_left.width,
    luck,
  ) {
    return
  }

  _ = stand(edit air, :helper_on_right, basket.hook.x + basket_reach, luck)
}

fn stand(edit air: Airspace, sight: Sight, left: Int, luck: Luck) -> Bool {
  box = Box { left, bottom: footing, right: left + sight.width, top: footing + sight.height }
  not air.props.any(prop => prop.box.overlaps(box))
    and air.place(Fixture { thing: :sight(sight, luck), box })
}
