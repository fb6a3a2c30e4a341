// What a household adds to its windows.
import ../rules/facade { Cell }
import ../rules/geometry { Box }
import ../rules/house { Window }
import ../rules/luck { Luck }
import ./color { Color, bright, leaf, white }
import ./figure { Figure }
import ./palette { Palette }
import ./paths { arch, between, circle, levels, oval, rect, repeat, spread, uprights }
import ./windows { rise_of }

const pottery = Color(0xc06a42)

pub fn curtains(frame: Box, style: Window, luck: Luck) -> Figure {
  (width, height) = (frame.width(), frame.height())
  top = height - max(rise_of(style, width), 36) - 2
  reach = min(width / 2 - 8, 44)
  var art = Figure("curtains", frame.left, frame.bottom)
  left = "M5 {top}h{reach}q-4 -50 {10 - reach} -66v{72 - top}h-10z"
  right = "M{width - 5} {top}h{-reach}q4 -50 {reach - 10} -66v{72 - top}h10z"
  art.wash(left + right, luck.about("curtains").pick(bright).lighter(60), opacity: 0.9)
  art
}

// Most households keep to the house's own color, and a few have gone their own way.
fn shutter_paint(palette: Palette, luck: Luck) -> Color {
  if luck.about("repainted").happens(25) {
    luck.about("paint").pick(bright).darker(10)
  } else {
    palette.woodwork.lighter(18)
  }
}

// Open shutters lie flat on the wall, and are folded narrower where it has little room.
pub fn open_shutters(cell: Cell, palette: Palette, luck: Luck, age: Int) -> Figure {
  (width, height) = (cell.frame.width(), cell.frame.height())
  leaf_width = min(min(width / 2, 56), (cell.wall.width() - width) / 2 - 10)
  paint = shutter_paint(palette, luck)
  var art = Figure("shutters", cell.frame.left, cell.frame.bottom)

  // On an old house, the right one may have slipped on its hinges.
  droop = if luck.about("hinge").at(cell.bay).happens(age - 50) { 18 } else { 0 }
  art.shape(
    rect(-4 - leaf_width, 0, leaf_width, height)
      + "M{width + 4} 0l{leaf_width} {-droop}v{height}l{-leaf_width} {droop}z",
    paint,
  )
  slats = repeat(
    between(4, height - 4, 12),
    y => "M-11 {y}h{14 - leaf_width}M{width + 11} {y - droop / 6}l{leaf_width - 14} {-droop * 2 / 3}",
  )
  art.line(slats, paint.darker(45), 2.5)
  art
}

pub fn closed_shutters(frame: Box, style: Window, palette: Palette, luck: Luck) -> Figure {
  (width, height) = (frame.width(), frame.height())
  rise = rise_of(style, width)
  paint = shutter_paint(palette, luck)
  var art = Figure("shutters", frame.left, frame.bottom)
  art.shape(arch(0, 0, width, height, rise), paint)
  art.line(levels(between(4, height - rise - 4, 12), 7, width - 7), paint.darker(45), 2.5)
  joints = uprights(between(0, width, min(width / 2, 56)), 6, height - rise - 6)
  art.line(joints, paint, 11.0)
  art.line(joints, paint.darker(70), 2.0)
  art
}

// A trough of flowers at the top of its box, with creepers that trail down to the bottom.
pub fn plants(box: Box, luck: Luck) -> Figure {
  (width, rim) = (box.width(), box.height() - 36)
  var art = Figure("plants", box.left, box.bottom)
  var blooms = "", creepers = ""
  places = spread(8, width - 8, 24)
  for at, x in places {
    sway = luck.at(at).between(0, 12)
    blooms += circle(x - 5, rim + 12 + sway, 6) + circle(x + 6, rim + 28 - sway, 5)
    for y in luck.at(at).about("trail").between(8, 2 * rim)..rim by 12 {
      creepers += oval(x + y % 24 / 2 - 6, y, 7, 6)
    }
  }

  art.shape(repeat(places, x => circle(x, rim + 10, 16)), leaf)
  art.wash(blooms, luck.about("blooms").pick(bright + [white]))
  art.shape("M14 {rim - 24}H{width - 14}l6 26H8z", luck.about("trough")
    .pick([pottery, pottery, white]))
  art.wash(creepers, leaf.darker(12))
  art
}
