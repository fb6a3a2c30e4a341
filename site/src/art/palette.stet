// The colors that a house is painted in.
import ../rules/house { Paint }
import ./color { Color }

const dust = Color(0xcdb897)

pub data Palette { wall: Color, trim: Color, woodwork: Color }

table hexes(paint: Paint) -> (Int, Int, Int) {
  :ochre  => (0xeab657, 0xfbf0d5, 0x3f7461)
  :coral  => (0xe8876b, 0xfceedd, 0x2f6672)
  :rose   => (0xefb3ab, 0xfff5ea, 0x5d7f63)
  :brick  => (0xbf5f48, 0xf3e2c6, 0x35544d)
  :cream  => (0xf4e3bd, 0xfffaf0, 0x3e6f9e)
  :sage   => (0xabc096, 0xf8f3df, 0xa24d3c)
  :lagoon => (0x72b1ae, 0xf7f2e2, 0xc98a36)
  :sky    => (0xa2c2df, 0xfdf9f0, 0x3a5685)
  :lilac  => (0xbfa6c9, 0xfaf2ec, 0x68486f)
}

// The sun bleaches old paint, and the stonework yellows.
pub fn Palette.of(paint: Paint, age: Int = 0) -> Palette {
  (wall, trim, woodwork) = hexes(paint)
  Palette {
    wall: Color(wall).toward(dust, age * 2 / 5),
    trim: Color(trim).toward(dust, age / 2),
    woodwork: Color(woodwork).toward(dust, age / 5),
  }
}
