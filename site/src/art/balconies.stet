// Balconies, each drawn within the box that the rules gave it.
import ../rules/facade { railing_height, underside }
import ../rules/geometry { Box }
import ../rules/house { Railing }
import ./color { iron, wood }
import ./figure { Figure }
import ./palette { Palette }
import ./paths { between, circle, levels, rect, repeat, spread, uprights }

pub fn draw(box: Box, railing: Railing, palette: Palette) -> Figure {
  width = box.width()
  var art = Figure("balcony", box.left, box.bottom + underside)
  art.shadow("M0 -14H{width}l-14 -26H14z")
  brackets = [18] + between(18, width - 18, 130) + [width - 18]
  art.shape(repeat(brackets, x => "M{x - 8} -14q0 -22 4 -30h8q4 8 4 30z"), palette.trim.darker(8))
  add_railing(edit art, railing, width, palette)
  art.shape(rect(0, -15, width, 15), palette.trim)
  art
}

fn add_railing(edit art: Figure, railing: Railing, width: Int, palette: Palette) {
  top = railing_height - 3
  match railing {
    :bars => {
      art.line(uprights(between(2, width - 2, 12), 0, top), iron, 2.2)
      add_iron_frame(edit art, width, [10, top - 14])
    }
    :scrolls => {
      places = spread(2, width - 2, 40)
      art.line(
        repeat(places, scroll) + repeat(spread(2, width - 2, 14), x => circle(x, top - 8, 6)),
        iron,
        2.2,
      )
      add_iron_frame(edit art, width, [8, top - 16])
    }
    :stone => {
      art.shape(repeat(spread(14, width - 14, 23), baluster), palette.trim)
      art.shape(rect(0, 0, 14, top - 9) + rect(width - 14, 0, 14, top - 9), palette.trim)
      art.shape(rect(0, top - 10, width, 12), palette.trim)
    }
    :timber => {
      braces =
        repeat(spread(3, width - 3, 54), x => "M{x - 23} 8l46 {top - 14}m-46 0l46 {14 - top}")
      posts = uprights([4] + between(3, width - 3, 54) + [width - 4], 0, top)
      art.line(braces + posts, wood, 6.0)
      art.shape(rect(0, top - 7, width, 9) + rect(0, 0, width, 8), wood)
    }
  }
}

fn add_iron_frame(edit art: Figure, width: Int, rails: [Int]) {
  art.line(levels(rails, 2, width - 2), iron, 2.6)
  art.line("M3 0V{railing_height - 3}H{width - 3}V0", iron, 5.0)
}

// Two curls that meet in the shape of a heart.
fn scroll(x: Int) -> Text {
  "M{x} 8c-4 22 -18 30 -18 52c0 22 18 22 16 6c-2 -9 -10 -6 -8 0"
    + "M{x} 8c4 22 18 30 18 52c0 22 -18 22 -16 6c2 -9 10 -6 8 0"
}

fn baluster(x: Int) -> Text {
  "M{x - 5} 0h10c0 8 4 12 4 26s-7 30 -4 62h-10c3 -32 -4 -48 -4 -62s4 -18 4 -26z"
}
