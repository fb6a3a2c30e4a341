// What the years do to a house. Each blemish has an age at which it appears, so turning the dial up
// only ever adds to them.
import ../rules/house { House }
import ../rules/luck { Luck }
import ./color { Color, bright, ink, iron, leaf }
import ./figure { Figure }
import ./palette { Palette }
import ./paths { oval, rect }

const bricks = Color(0xb9694c)

// The wall is divided into squares of this size, and each may have one blemish.
const square = 200

pub fn draw(house: House, palette: Palette, age: Int) -> List<Figure> {
  luck = house.luck.about("weather")
  var figures = stains(house, luck, age)
  for column in 0..house.width / square {
    for row in 0..(house.height - 90) / square {
      spot = luck.at(column).at(row)
      if spot.happens(age * age / 220) {
        figures.push(blemish(column * square, row * square, palette, spot))
      }
    }
  }

  // Ivy takes root at a different age on each house, and climbs from then on.
  years_of_ivy = age - luck.about("ivy").between(10, 90)
  if years_of_ivy > 0 {
    figures.push(ivy(house, min(200 + 24 * years_of_ivy, house.height - 120), luck))
  }

  figures
}

// Streaks that the rain leaves under the cornice, and damp that rises from the sidewalk.
fn stains(house: House, luck: Luck, age: Int) -> List<Figure> {
  var streaks = "", damp = ""
  for x in 10..house.width - 60 by 46 {
    spot = luck.about("stain").at(x)
    if not spot.happens(age * 2 / 3) { continue }
    length = spot.about("length").between(20, 60) * (20 + age) / 16
    streaks += "M{x} {house.height - 70}h44l-12 {-length / 2}l-6 {length / 5}l-9 {-length * 2 / 3}z"
    damp += "M{x - 8} 45h66c-10 {length / 3} -50 {length / 2} -66 0z"
  }

  if streaks.is_empty() { return [] }
  var art = Figure("stains", 0, 0)
  art.wash(streaks + damp, ink, opacity: 0.11)
  [art]
}

fn blemish(left: Int, bottom: Int, palette: Palette, luck: Luck) -> Figure {
  var art = Figure(
    "blemish",
    left + luck.about("x").between(10, 60),
    bottom + luck.about("y").between(50, 100),
  )
  match luck.about("kind").between(0, 2) {
    0 => art.line(
      "M60 100l-12 -26l14 -18l-18 -28l8 -22l-14 -34M62 56l22 -12l6 -22",
      palette.wall.darker(60),
      2.5,
    )
    1 => art.wash(
      "M0 30l16 -34l44 6l30 -18l44 30l-12 44l-38 8l-20 26l-46 -14z",
      palette.trim,
      opacity: 0.5,
    )
    else => {
      art.shape(
        "M2 24l18 -8l4 -16l48 4l20 -8l10 22l22 10l-8 26l-24 4l-12 20l-44 -4l-8 -20l-22 -6z",
        palette.trim.darker(12),
      )
      courses = [(28, 8), (62, 8), (12, 24), (46, 24), (80, 24), (28, 40), (62, 40), (44, 56)]
      art.wash(courses.map(((x, y)) => rect(x, y, 30, 13)).join(""), bricks)
    }
  }

  art
}

fn ivy(house: House, top: Int, luck: Luck) -> Figure {
  is_on_left = luck.about("ivy side").happens(50)
  var art = Figure("ivy", 0, 0), shaded = "", sunlit = "", blossom = ""
  for y in 20..top by 9 {
    spot = luck.about("leaf").at(y)

    // It's bushiest in the middle, and thins to a point at the top.
    reach = spot.between(16, 30 + min(min(y / 3, (top - y) / 2), 150))
    x = if is_on_left { reach } else { house.width - reach }
    shaded += oval(x, y, 17, 14)
      + oval(if is_on_left { 16 + reach / 4 } else { house.width - 16 - reach / 4 }, y, 16, 13)
    if spot.about("sun").happens(60) { sunlit += oval(x + 4, y + 5, 11, 9) }
    if spot.about("blossom").happens(40) { blossom += oval(x - 5, y - 4, 9, 8) }
  }

  art.wash(shaded, leaf.darker(28))
  art.wash(sunlit, leaf.lighter(10))
  if luck.about("flowering").happens(55) { art.wash(blossom, bright[2].darker(8)) }
  art
}

// An old television aerial, which stands behind the cornice.
pub fn aerial(house: House) -> Figure {
  var art = Figure("aerial", house.width / 3, house.height)
  art.line(
    "M0 0l8 320M-56 296l126 -16M-48 274l6 42M-20 272l5 38M36 268l4 32M62 266l4 28M-26 246h64",
    iron,
    3.5,
  )
  art
}
