// What each trade puts on its shelves. One item is about 40 cm across.
import ../rules/house { Trade }
import ./color { Color, bright, leaf, white }
import ./figure { Figure }
import ./paths { circle, oval, rect, repeat }

const crust = Color(0xdea45c)
const rind = Color(0xf5cd5a)
const scales = Color(0xb5d0dc)

// Each row has colors of its own, so that a window isn't all one color.
pub fn add_row(edit art: Figure, trade: Trade, places: [Int], y: Int, row: Size) {
  color = bright[row % bright.size]
  match trade {
    :bakery => {
      art.shape(repeat(places, x => "M{x - 20} {y}h40c4 32 -44 32 -40 0z"), crust.darker(row * 10))
      art.line(repeat(places, x => "M{x - 11} {y + 9}l5 9m4 -9l5 9m4 -9l4 7"), white, 2.0)
    }
    :florist => {
      art.wash(repeat(places, x => oval(x, y + 24, 17, 11)), leaf)
      art.shape(repeat(places, x => "M{x - 8} {y}h16l3 18h-22z"), scales)
      art.wash(repeat(places, x => heap(x, y + 24, 6)), color)
    }
    :cafe => {
      art.line(
        repeat(places, x => circle(x + 13, y + 13, 6) + "M{x} {y + 28}q-6 6 0 10t0 9"),
        white,
        2.5,
      )
      art.shape(repeat(places, x => "M{x - 8} {y}h16l5 22h-26z"), color.lighter(55))
    }
    :books => {
      art.shape(repeat(places, x => rect(x - 22, y, 11, 38) + rect(x + 1, y, 9, 30)), color)
      art.shape(repeat(places, x => rect(x - 11, y, 12, 33)), white)
      art.shape(repeat(places, x => rect(x + 10, y, 12, 40)), bright[(row + 3) % bright.size])
    }
    :grocer => {
      art.shape(repeat(places, x => heap(x, y + 15, 8)), color)
      art.shape(repeat(places, x => rect(x - 21, y, 42, 15)), crust)
    }
    :tailor => art.shape(
      repeat(places, x => "M{x - 11} {y + 3}h22v22l7 -3l4 11l-15 8l-7 -5l-7 5l-15 -8l4 -11l7 3z"),
      color,
    )
    :fishmonger => art.shape(
      repeat(places, x => "M{x - 22} {y + 12}q16 -22 34 -3l10 -8v22l-10 -8q-18 19 -34 -3z"),
      scales,
    )
    :cheesemonger => {
      art.shape(repeat(places, x => "M{x - 20} {y}h40v28l-40 -12z"), rind.lighter(row * 20))
      art.wash(repeat(places, x => circle(x + 9, y + 15, 4) + circle(x - 7, y + 8, 3)), crust)
    }
  }
}

// Three round things in a pile.
fn heap(x: Int, y: Int, radius: Int) -> Text {
  circle(x, y + 13, radius) + circle(x - 9, y + 3, radius) + circle(x + 9, y + 3, radius)
}
