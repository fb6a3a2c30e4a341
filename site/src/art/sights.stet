// What's to be seen on the sidewalk. Each has its origin on the ground, in the middle of its box.
import ../rules/airspace { Sight }
import ../rules/geometry { Box, Point }
import ../rules/luck { Luck }
import ./color { Color, brass, bright, ink, iron, lamplight, white, wood }
import ./figure { Figure }
import ./paths { circle, oval, rect }
import ./people

const coats: List<Color> = [Color(0xe09a4e), Color(0x3a3538), Color(0xf2ece0), Color(0x9a7658)]

pub fn draw(sight: Sight, box: Box, luck: Luck) -> List<Figure> {
  (x, y) = (box.middle(), box.bottom + 2)
  match sight {
    :lamp => [lamp(x, y)]
    :bicycle => [bicycle(x, y, luck)]
    :scooter => [scooter(x, y, luck)]
    :coffee_table => [coffee_table(x, y, luck)]
    :walker => [shopper(x, y, luck)]
    :helper_on_left => [people.standing(x - 6, y, Point { x: 38, y: 150 }, luck)]
    :helper_on_right => [people.standing(x + 6, y, Point { x: -38, y: 150 }, luck)]
    :dog_walker => [people.standing(x - 50, y, Point { x: 30, y: 96 }, luck), dog(x + 44, y, luck)]
    :gossips => [
      people.standing(x - 42, y, Point { x: 36, y: 140 }, luck),
      people.standing(x + 42, y, Point { x: -26, y: 104 }, luck.at(1)),
    ]
  }
}

fn shopper(x: Int, y: Int, luck: Luck) -> Figure {
  var art = people.standing(x, y, Point { x: 26, y: 88 }, luck)
  art.line("M18 68l8 18l8 -18", ink, 2.5)
  art.shape("M13 38h26l-2 32h-22z", luck.about("bag").pick(bright).lighter(30))
  art
}

fn lamp(x: Int, y: Int) -> Figure {
  var art = Figure("lamp", x, y)
  art.shape("M-13 0h26l-5 14l-2 56l-3 8v232h-6v-232l-3 -8l-2 -56z", iron)
  art.lamp("M-11 312h22l10 48h-42z", white.toward(lamplight, 35), glow: lamplight.lighter(45))
  art.shape("M-24 360h48l-20 18l-4 12l-4 -12z" + rect(-14, 305, 28, 7), iron)
  art.line("M0 312v48M-20 280h40", iron, 3.0)
  art
}

fn bicycle(x: Int, y: Int, luck: Luck) -> Figure {
  var art = Figure("bicycle", x, y)
  art.line(circle(-50, 34, 32) + circle(50, 34, 32), iron, 4.5)
  art.line(
    "M-50 34H-6L36 80H-24zM-6 34L-28 92M50 34L32 100h-14",
    luck.about("paint").pick(bright),
    5.5,
  )
  art.shape(oval(-29, 95, 14, 4), wood.darker(40))
  art.shape("M42 76h26l4 24h-34z", brass)
  art
}

fn scooter(x: Int, y: Int, luck: Luck) -> Figure {
  paint = luck.about("paint").pick(bright).lighter(20)
  var art = Figure("scooter", x, y)
  art.shape(circle(-48, 22, 22) + circle(56, 22, 22), iron)
  art.shape(circle(-48, 22, 10) + circle(56, 22, 10), white)
  art.shape(
    "M-82 24H28q16 24 50 10q-2 20 -24 22l-12 52h-12l6 -56q-4 -18 -22 -18h-22l-4 36h-36q-32 -8 -34 -46z",
    paint,
  )
  art.shape("M-62 70h56q2 12 -10 12h-38q-10 0 -8 -12z", wood.darker(30))
  art.line("M36 108l-20 5", iron, 6.0)
  art.lamp(circle(48, 102, 8), white)
  art
}

fn coffee_table(x: Int, y: Int, luck: Luck) -> Figure {
  var art = Figure("table", x, y)
  art.line(
    "M0 0v72M-16 0h32M-74 0l4 46l-6 46M-70 46h32l4 -46M74 0l-4 46l6 46M70 46h-32l-4 -46",
    iron,
    4.0,
  )
  art.shape("M-36 56h72l-3 20h-66z", luck.about("cloth").pick(bright).lighter(35))
  art.shape(rect(-22, 76, 10, 9) + rect(12, 76, 10, 9), white)
  art
}

fn dog(x: Int, y: Int, luck: Luck) -> Figure {
  coat = luck.about("coat").pick(coats)
  var art = Figure("dog", x, y)
  art.line("M-64 96Q-30 52 16 40", bright[0], 2.5)
  art.shape("M-28 0h7l3 16h24l3 -16h7l3 32l18 4v9l-13 9h-10l-6 -16h-32l-9 14l-3 -3l7 -17z", coat)
  art.wash(oval(15, 45, 4, 8) + circle(25, 46, 2) + circle(37, 43, 3), ink)
  art
}

// A cat that sits on a sill, inside the window.
pub fn cat(x: Int, y: Int, luck: Luck) -> Figure {
  coat = luck.about("coat").pick(coats)
  var art = Figure("cat", x, y)
  art.shape("M-15 0h30q18 2 14 24h-6q2 -16 -8 -17q2 20 -8 27h-14q-11 -10 -8 -34z", coat)
  art.shape("M-12 40q0 -12 12 -12t12 12v16l-8 -7h-8l-8 7z", coat)
  art.wash(circle(-5, 41, 2) + circle(5, 41, 2), brass)
  art
}
