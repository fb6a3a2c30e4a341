pub data Color { red: Int, green: Int, blue: Int }

// Takes a color as it's written in CSS, as in `Color(0xffcc00)`.
pub fn Color.new(hex: Int) -> Color {
  Color { red: (hex >> 16) & 0xff, green: (hex >> 8) & 0xff, blue: hex & 0xff }
}

pub const ink = Color(0x3b2c2a)
pub const white = Color(0xfffdf7)
pub const iron = Color(0x2f3238)
pub const wood = Color(0x9a6a43)
pub const stone = Color(0xcfc3ae)
pub const brass = Color(0xe3b44b)
pub const glass = Color(0x46596b)
pub const lamplight = Color(0xffd27a)
pub const leaf = Color(0x5b9450)

// For clothes, flowers and anything else that should catch the eye.
pub const bright: List<Color> =
  [0xe04f42, 0xf4b93e, 0xf08fb0, 0x3f86c4, 0x3aa58c, 0xee8038, 0x8a63b8].map(hex => Color(hex))

// The color that's this many hundredths of the way to `other`.
pub fn Color.toward(self, other: Color, percent: Int) -> Color {
  Color {
    red: @red + (other.red - @red) * percent / 100,
    green: @green + (other.green - @green) * percent / 100,
    blue: @blue + (other.blue - @blue) * percent / 100,
  }
}

pub fn Color.darker(self, percent: Int) -> Color { @toward(ink, percent) }
pub fn Color.lighter(self, percent: Int) -> Color { @toward(white, percent) }

pub fn Color.lit_by(self, light: Color) -> Color {
  Color {
    red: @red * light.red / 255,
    green: @green * light.green / 255,
    blue: @blue * light.blue / 255,
  }
}

// From 0 for black to 255 for white, as the eye sees it.
pub fn Color.brightness(self) -> Int { (30 * @red + 59 * @green + 11 * @blue) / 100 }

expect Color(0x0a80ff) == Color { red: 10, green: 128, blue: 255 }
expect Color(0x000000).toward(Color(0xc86400), 50) == Color(0x643200)
