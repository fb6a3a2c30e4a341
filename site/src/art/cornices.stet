// The tops of houses. Each is fitted to its width by repeating a part, and never by stretching one.
import ../rules/geometry { Box }
import ../rules/house { Cornice, cornice_drop }
import ../rules/luck { Luck }
import ./color { Color, glass, white }
import ./figure { Figure }
import ./palette { Palette }
import ./paths { arch, between, circle, levels, rect, repeat, spread, uprights }

const terracotta = Color(0xc9683f)
const slate = Color(0x66718a)

// The origin is at the top left corner of the wall.
pub fn draw(style: Cornice, box: Box, palette: Palette, luck: Luck) -> Figure {
  width = box.width() - 2 * style.overhang
  var art = Figure("cornice", box.left + style.overhang, box.bottom + cornice_drop)
  add_chimney(edit art, width, if style is :mansard | :tiled { 230 } else { 130 }, palette, luck)
  art.shadow(rect(0, -cornice_drop, width, 50))
  art.shape(rect(0, -70, width, 46), palette.trim.toward(palette.wall, 25))
  match style {
    :dentils => add_dentils(edit art, width, palette)
    :brackets => add_brackets(edit art, width, palette)
    :balustrade => add_balustrade(edit art, width, palette)
    :gable => add_gable(edit art, width, palette)
    :tiled => add_tiles(edit art, width)
    :mansard => add_mansard(edit art, width, palette)
  }

  art.shape("M-4 -26H{width + 4}l10 16v12H-14v-12z", palette.trim)
  art.line("M-14 -10H{width + 14}", palette.trim.darker(35), 1.5)
  art
}

fn add_chimney(edit art: Figure, width: Int, top: Int, palette: Palette, luck: Luck) {
  left = if luck.about("chimney").happens(50) { 70 } else { width - 135 }
  art.shape(rect(left + 9, top, 18, 30) + rect(left + 38, top, 18, 22), terracotta)
  art.shape(rect(left, 0, 65, top), palette.wall.darker(12))
  art.shape(rect(left - 6, top - 14, 77, 14), palette.trim)
}

fn add_dentils(edit art: Figure, width: Int, palette: Palette) {
  art.shape(rect(0, 0, width, 42), palette.wall)
  art.shape(rect(-5, 42, width + 10, 10), palette.trim)
  art.shape(repeat(spread(0, width, 30), x => rect(x - 8, -48, 16, 22)), palette.trim)
}

fn add_brackets(edit art: Figure, width: Int, palette: Palette) {
  art.shape("M-10 0H{width + 10}l18 22v10H-28v-10z", palette.woodwork)
  art.wash(repeat(between(0, width, 90), x => circle(x, -48, 9)), palette.woodwork)
  bracket = repeat(spread(0, width, 90), x => "M{x - 13} -26c0 -26 6 -34 6 -58h14c0 24 6 32 6 58z")
  art.shape(bracket, palette.woodwork)
}

fn add_balustrade(edit art: Figure, width: Int, palette: Palette) {
  posts = [16] + between(16, width - 16, 240) + [width - 16]
  balusters =
    repeat(spread(0, width, 28), x => "M{x - 5} 0h10c8 24 -4 36 -1 66h-8c3 -30 -9 -42 -1 -66z")
  art.shape(balusters, palette.trim)
  art.shape(rect(0, 64, width, 13), palette.trim)
  art.shape(repeat(posts, x => rect(x - 16, 0, 32, 84)), palette.trim)
  art.shape(
    repeat(posts, x => "M{x - 9} 84h18l-5 9c18 8 16 26 6 32l-10 14l-10 -14c-10 -6 -12 -24 6 -32z"),
    palette.trim,
  )
}

// A wide house gets several gables.
fn add_gable(edit art: Figure, width: Int, palette: Palette) {
  art.shape(rect(0, 0, width, 36), palette.wall)
  art.shape(rect(-4, 36, width + 8, 10), palette.trim)
  for x in spread(0, width, 1000) {
    outline = "M{x - 190} 0v44c60 0 84 24 88 74h22c0 104 160 104 160 0h22c4 -50 28 -74 88 -74v-44"
    art.shape(circle(x, 212, 14), palette.trim)
    art.shape(outline, palette.wall)
    art.line(outline, palette.trim, 11.0)
    art.shape(circle(x, 100, 38), palette.trim)
    art.shape(circle(x, 100, 27), glass)
    art.line("M{x - 27} 100h54M{x} 73v54", white, 3.5)
  }
}

fn add_tiles(edit art: Figure, width: Int) {
  art.shape("M-22 0H{width + 22}L{width - 40} 150H40z", terracotta)
  for y in [112, 76, 40] {
    inset = y * 2 / 5 - 16
    tiles = repeat(spread(inset, width - inset, 30), x => "M{x - 14} {y + 8}q14 -24 28 0")
    art.line(tiles, terracotta.darker(35), 2.5)
  }

  art.shape(rect(34, 146, width - 68, 12), terracotta.lighter(20))
  art.shape(
    repeat(spread(-22, width + 22, 30), x => arch(x - 14, 0, 28, 17, 14)),
    terracotta.lighter(20),
  )
}

fn add_mansard(edit art: Figure, width: Int, palette: Palette) {
  art.shape("M0 0H{width}L{width - 45} 195H45z", slate)
  art.line(levels(between(0, 195, 28), 45, width - 45), slate.darker(25), 2.0)
  art.shape(rect(36, 192, width - 72, 12), slate.lighter(35))
  dormers = spread(50, width - 50, 280)
  art.shape(repeat(dormers, x => arch(x - 44, 0, 88, 146, 40)), palette.trim)
  art.shape(repeat(dormers, x => arch(x - 29, 26, 58, 104, 28)), glass)
  art.line(uprights(dormers, 28, 128) + repeat(dormers, x => "M{x - 27} 96h54"), white, 4.0)
}
