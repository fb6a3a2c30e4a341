// How the time of day changes the colors.
import ../rules/street { Light }
import ./color { Color, white }
import ./figure { Figure }

pub data Sky { top: Color, horizon: Color, cloud: Color, distance: Color }

table sky_hexes(light: Light) -> (Int, Int, Int, Int) {
  :morning => (0xb7dbe8, 0xfdeed6, 0xfffaf2, 0xc9c6d2)
  :noon    => (0x74b9e6, 0xe0f2f7, 0xffffff, 0xb4cbdc)
  :sunset  => (0x8a84bd, 0xffc586, 0xffd9c0, 0xc590a0)
  :night   => (0x151c40, 0x4a4a85, 0x3a4172, 0x2c3160)
  :ink     => (0xfbf8ef, 0xfbf8ef, 0xe3e9f3, 0xd0dbee)
}

pub fn Sky.of(light: Light) -> Sky {
  (top, horizon, cloud, distance) = sky_hexes(light)
  Sky { top: Color(top), horizon: Color(horizon), cloud: Color(cloud), distance: Color(distance) }
}

const blue_ink = Color(0x0f2f7d)

pub fn tint(color: Color, light: Light) -> Color {
  match light {
    :morning => color.lit_by(Color(0xfff9ef)).lighter(6)
    :noon => color
    :sunset => color.lit_by(Color(0xffd6bb))
    :night => color.lit_by(Color(0x9898d0))
    :ink => blue_ink.toward(white, ((color.brightness() - 45) * 100 / 185).clamp(0, 100))
  }
}

// A lamp makes its own light, so its glow isn't tinted.
pub fn shine_on(edit figure: Figure, light: Light) {
  for edit mark in figure.marks {
    is_glowing = light is :sunset | :night and mark.glow is not none
    mark.fill = if is_glowing { mark.glow } else { mark.fill.map(color => tint(color, light)) }
    mark.stroke = mark.stroke.map(color => tint(color, light))
  }
}

test "a lamp glows from sunset on, and is plain glass by day" {
  (light, expected) =
    each((Light.noon, 0x404040), (Light.sunset, 0xffd070), (Light.night, 0xffd070))
  var art = Figure("lamp", 0, 0)
  art.lamp("", Color(0x404040), glow: Color(0xffd070))
  shine_on(edit art, light)
  expect art.marks[0].fill == Color(expected)
}
