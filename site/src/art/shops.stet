// What fills the ground floor: shopfronts, arcade stalls and barred windows.
import ../rules/geometry { Box }
import ../rules/ground { Frontage }
import ../rules/house { Trade }
import ./color { Color, brass, glass, ink, iron, white, wood }
import ./figure { Figure, Lettering }
import ./goods
import ./palette { Palette }
import ./paths { arch, between, circle, levels, rect, spread, uprights }

const interior = Color(0x5d5560)

table hex_of(trade: Trade) -> Int {
  :bakery       => 0xb5651d
  :florist      => 0xb8527c
  :cafe         => 0xb23a35
  :books        => 0x2f5d55
  :grocer       => 0x4c8a46
  :tailor       => 0x56447a
  :fishmonger   => 0x2f6da3
  :cheesemonger => 0xcf8f1f
}

pub fn color_of(trade: Trade) -> Color { Color(hex_of(trade)) }

pub fn shopfront(frontage: Frontage, trade: Trade) -> Figure {
  width = frontage.right - frontage.left - 28
  paint = color_of(trade)
  var art = Figure("shop", frontage.left + 14, 0)
  art.shape(rect(0, 0, width, 310), paint)
  art.shape(rect(-4, 308, width + 8, 62), paint.darker(25))
  art.line(rect(5, 316, width - 10, 46), brass, 1.8)
  art.lettering = sign(trade, width / 2, 339, width - 24, 38)

  // A shop that's too narrow for a door beside its window sells through the window.
  has_door = width >= 230
  display = if has_door { width - 118 } else { width - 28 }
  art.shape(rect(14, 14, display, 40), paint.lighter(16))
  art.lamp(rect(14, 66, display, 226), interior)
  add_shelves(edit art, trade, 14, display, [72, 128, 184])
  if has_door { add_shop_door(edit art, width - 92, paint) }
  art
}

// Long names and narrow shops get smaller letters.
fn sign(trade: Trade, x: Int, y: Int, room: Int, largest: Int) -> Lettering {
  text = trade.label.upper_ascii().replace("é", "É")
  Lettering { text, x, y, size: min(largest, room * 10 / (9 * text.char_count())), color: white }
}

fn add_shelves(edit art: Figure, trade: Trade, left: Int, width: Int, shelves: [Int]) {
  art.line(levels(shelves.map(y => y - 3), left + 3, left + width - 3), wood.lighter(30), 6.0)
  for row, y in shelves {
    goods.add_row(edit art, trade, spread(left + 6, left + width - 6, 50), y, row)
  }
}

fn add_shop_door(edit art: Figure, left: Int, paint: Color) {
  art.shape(rect(left, 0, 78, 236), paint.lighter(16))
  art.lamp(rect(left + 11, 86, 56, 136) + rect(left, 246, 78, 46), interior)
  art.shape(rect(left + 24, 164, 30, 18), white)
  art.shape(circle(left + 12, 74, 4), brass)
}

pub fn stall(frontage: Frontage, trade: Trade, palette: Palette) -> Figure {
  width = min(frontage.right - frontage.left - 44, 330)
  rise = min(width / 2, 110)
  var art = Figure("shop", frontage.middle() - width / 2, 0)
  art.shape(arch(-16, 0, width + 32, 358, rise + 16), palette.trim)
  art.lamp(arch(0, 0, width, 342, rise), interior)
  art.shape(rect(-21, 330 - rise, 24, 14) + rect(width - 3, 330 - rise, 24, 14), palette.trim)
  art.line(uprights([width / 2 - 30, width / 2 + 30], 262, 334), ink, 2.5)
  art.shape(rect(8, 222, width - 16, 42), color_of(trade).darker(25))
  art.shape(rect(4, 0, width - 8, 88), color_of(trade))
  add_shelves(edit art, trade, 0, width, [92, 160])
  art.lettering = sign(trade, width / 2, 243, width - 24, 28)
  art
}

pub fn room(frontage: Frontage, palette: Palette) -> Figure {
  var art = Figure("room", frontage.middle() - 45, 130)
  art.shape(rect(-11, 0, 112, 171), palette.trim)
  art.shape(rect(0, 0, 90, 160), glass)
  art.wash(
    "M2 158h40q-4 -70 -30 -100v-56h-10zM88 158h-40q4 -70 30 -100v-56h10z",
    white,
    opacity: 0.75,
  )
  art.line(uprights(between(0, 90, 15), 0, 160) + levels([24, 136], 0, 90), iron, 3.0)
  art.shape(rect(-17, -9, 124, 9), palette.trim)
  art
}

// A striped awning with a scalloped edge, which fills its box.
pub fn awning(box: Box, trade: Trade) -> Figure {
  (width, height) = (box.width(), box.height())
  var art = Figure("awning", box.left, box.bottom)
  var stripes: List<Text> = ["", ""]

  // An odd number of stripes puts the same color at both ends.
  count = width / 60 * 2 + 1
  for at in 0..count {
    (left, right) = (width * at / count, width * (at + 1) / count)
    (top_left, top_right) = (10 + (width - 20) * at / count, 10 + (width - 20) * (at + 1) / count)
    stripes[at
      % 2] += "M{left} 24V12C{left} -4 {right} -4 {right} 12V24L{top_right} {height}H{top_left}z"
  }

  art.shape(stripes[0], color_of(trade).lighter(10))
  art.shape(stripes[1], white)
  art.shadow(rect(0, 12, width, 12))
  art
}
