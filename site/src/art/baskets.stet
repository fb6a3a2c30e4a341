// Baskets, and the ropes that they're lowered on.
import ../rules/airspace { Basket, pole_drop, pulley_radius }
import ../rules/luck { Luck }
import ./color { Color, bright, ink, iron, leaf, white, wood }
import ./figure { Figure }
import ./paths { circle }

const wicker = Color(0xdca85c)
const hemp = Color(0xf3e3b8)

// From the basket's bottom to the top of its handle.
const basket_height = 66

// All of this but the hanging rope has to stay inside `Basket.tackle`.
pub fn rope(basket: Basket) -> Figure {
  (hand, hook) = (basket.hand, basket.hook)
  var art = Figure("rope", 0, 0)
  has_pulley = basket.has_pulley()
  if has_pulley {
    art.line("M{hand.x} {hand.y - pole_drop}L{hook.x} {hook.y - 6}", wood.darker(30), 6.0)
  }

  // A pale rope with a dark edge shows against any wall.
  path = "M{hand.x} {hand.y}L{hook.x} {max(hook.y, hand.y)}V{basket.height + basket_height}"
  art.line(path, ink, 5.5)
  art.line(path, hemp, 2.5)
  if has_pulley {
    art.shape(circle(hook.x, hook.y - 6, pulley_radius), iron.lighter(30))
  }

  art
}

pub fn basket(hanging: Basket) -> Figure {
  luck = Luck { seed: 1 }.at(hanging.owner.house).at(hanging.owner.apartment.level).at(hanging.bay)
  var art = Figure("basket", hanging.hook.x, hanging.height)
  art.line("M-17 32L0 {basket_height}L17 32", wood.darker(30), 3.5)
  add_shopping(edit art, luck)
  art.shape("M-13 0h26q6 12 6 34h-38q0 -22 6 -34z", wicker)
  art.line("M-15 9h30M-17 18h34M-7 1l-2 28M7 1l2 28M0 1v28", wood, 1.8)
  art.shape("M-19 28h38v7h-38z", wicker.lighter(30))
  art
}

fn add_shopping(edit art: Figure, luck: Luck) {
  match luck.between(0, 2) {
    0 => art.shape(
      circle(0, 47, 7) + circle(-8, 38, 7) + circle(8, 38, 7),
      luck.about("fruit").pick(bright[..2]),
    )
    1 => {
      art.shape("M-8 30h11l14 34q-3 8 -10 3z", wicker.lighter(35))
      art.shape("M-15 30h11v18l-3 5v7h-5v-7l-3 -5z", white)
    }
    else => {
      art.shape(circle(-8, 40, 9) + circle(8, 42, 9), leaf)
      art.wash(
        circle(-9, 49, 5) + circle(1, 54, 5) + circle(10, 48, 5),
        luck.about("flowers").pick(bright),
      )
    }
  }
}
