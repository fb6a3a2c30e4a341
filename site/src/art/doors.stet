// Front doors. Each fits the narrowest bay, and has its origin in the middle of its threshold.
import ../rules/house { Door }
import ./color { Color, brass, glass, iron, stone, white }
import ./figure { Figure }
import ./palette { Palette }
import ./paths { arch, between, circle, oval, rect, repeat, uprights }

pub fn draw(style: Door, x: Int, palette: Palette) -> Figure {
  var art = Figure("front-door", x, 0)
  match style {
    :paneled => add_paneled(edit art, palette)
    :fanlight => add_fanlight(edit art, palette)
    :portico => add_portico(edit art, palette)
    :studded => add_studded(edit art, palette)
    :nouveau => add_nouveau(edit art, palette)
  }

  art.shape(circle(-10, 118, 5) + circle(10, 118, 5), brass)
  art.shape(rect(-72, 0, 144, 12), stone)
  art
}

fn add_leaves(edit art: Figure, half: Int, paint: Color) {
  art.shape(rect(-half, 0, half, 236) + rect(0, 0, half, 236), paint)
  panels = repeat([11 - half, 13], x => rect(x, 28, half - 24, 70) + rect(x, 134, half - 24, 84))
  art.shape(panels, paint.lighter(18))
}

fn add_paneled(edit art: Figure, palette: Palette) {
  art.shape(rect(-72, 0, 144, 296), palette.trim)
  art.shape(rect(-80, 296, 160, 14), palette.trim)
  art.shape(rect(-58, 244, 116, 38), glass)
  art.line(uprights(between(-58, 58, 29), 246, 280), white, 3.0)
  add_leaves(edit art, 58, palette.woodwork)
}

fn add_fanlight(edit art: Figure, palette: Palette) {
  art.shape(arch(-74, 0, 148, 316, 74), palette.trim)
  art.shape(arch(-58, 242, 116, 58, 58), glass)
  art.line("M0 244l-48 28M0 244l-27 48M0 244v54M0 244l27 48M0 244l48 28", white, 3.0)
  art.shape(arch(-16, 242, 32, 16, 16) + "M-8 298h16l5 30h-26z", palette.trim)
  add_leaves(edit art, 58, palette.woodwork)
}

fn add_portico(edit art: Figure, palette: Palette) {
  art.shape(rect(-70, 0, 140, 262), palette.trim.darker(14))
  add_leaves(edit art, 50, palette.woodwork)
  art.shape(repeat([-77, 55], x => rect(x, 0, 22, 250)), palette.trim)
  art.line(uprights([-70, -62, 62, 70], 40, 232), palette.trim.darker(30), 1.5)
  art.shape(repeat([-81, 51], x => rect(x, 238, 30, 14) + rect(x, 12, 30, 22)), palette.trim)
  art.shape(rect(-80, 252, 160, 22) + "M-84 274H84L0 326z", palette.trim)
  art.shadow("M-52 282H52L0 314z")
}

fn add_studded(edit art: Figure, palette: Palette) {
  art.shape("M-76 0H76V205Q76 285 0 326Q-76 285 -76 205z", stone)
  art.line("M-76 70H76M-76 140H76M-76 205H76M-58 270l30 -20M58 270l-30 -20", stone.darker(45), 2.0)
  art.shape("M-57 0H57V205Q57 268 0 302Q-57 268 -57 205z", palette.woodwork)
  art.line("M0 12V300M-28 12V280M28 12V280", palette.woodwork.darker(45), 2.0)
  art.line("M-55 62H55M-55 190H55", iron, 9.0)
  for y in [36, 90, 160, 220] {
    art.wash(repeat([-42, -14, 14, 42], x => circle(x, y, 3)), brass)
  }
}

fn add_nouveau(edit art: Figure, palette: Palette) {
  art.shape("M-66 0H66V170C112 350 -112 350 -66 170z", palette.trim)
  art.shape("M-53 0H53V172C92 330 -92 330 -53 172z", palette.woodwork)
  art.shape(oval(0, 212, 43, 60), glass)
  art.line(
    "M0 154V270M0 160c-4 40 -36 44 -30 74c4 14 20 10 16 -2M0 160c4 40 36 44 30 74c-4 14 -20 10 -16 -2",
    brass,
    3.0,
  )
  art.shape(
    "M-40 28h32v66q-20 4 -32 34zM8 28h32v100q-12 -30 -32 -34z",
    palette.woodwork.lighter(18),
  )
}
