// Lines, and what hangs from them.
import ../rules/airspace { Line }
import ../rules/geometry { Box }
import ../rules/luck { Luck }
import ./color { bright, ink, white, wood }
import ./figure { Figure }
import ./paths { circle, spread }

// Each outline starts at the garment's left peg. None is more than 66 cm long, which is what
// `washing_drop` in rules/airspace.stet leaves room for.
table Garment | width: Int | outline: Str {
  shirt       | 62         | "l-10 -20l10 -6l4 6v-38h34v38l4 -6l10 6l-10 20h-14q-7 -8 -14 0z"
  trousers    | 54         | "l-3 -66h16l4 46l4 -46h16l-3 66z"
  dress       | 56         | "l6 -22l-13 -40q25 -7 50 0l-13 40l6 22h-9q-9 -12 -18 0z"
  sheet       | 104        | "l-2 -62q22 -6 44 -1t44 -1l-2 64z"
  towel       | 56         | "v-50h36v50z"
  socks       | 50         | "v-26l-7 -6l6 -6l12 9v29zm20 0v-26l-7 -6l6 -6l12 9v29z"
}

// How high the rope is, this far along. It hangs as a parabola.
fn height_at(line: Line, x: Int) -> Int {
  span = line.to.x - line.from.x
  (line.to.y - line.from.y) * x / span - 4 * line.sag() * x * (span - x) / (span * span)
}

pub fn line(rope: Line) -> Figure {
  (span, rise) = (rope.to.x - rope.from.x, rope.to.y - rope.from.y)
  var art =
    Figure(if rope.users.is_empty() { "bunting" } else { "washing" }, rope.from.x, rope.from.y - 5)
  if rope.users.is_empty() {
    add_flags(edit art, span, rope.luck, x => height_at(rope, x))
  } else {
    add_garments(edit art, span, rope.luck, x => height_at(rope, x))
  }

  art.line("M4 0Q{span / 2} {rise / 2 - 2 * rope.sag()} {span - 4} {rise}", ink, 2.4)
  art.shape(circle(5, 0, 4) + circle(span - 5, rise, 4), wood)
  art
}

// Washing that's pegged along a balcony's railing.
pub fn airing(box: Box, luck: Luck) -> Figure {
  var art = Figure("washing", box.left, box.top - 8)
  add_garments(edit art, box.width(), luck, _ => 0)
  art
}

fn add_flags(edit art: Figure, span: Int, luck: Luck, height: fn(Int) -> Int) {
  first = luck.between(0, bright.size)
  for at, x in spread(10, span - 10, 36) {
    flag = "M{x - 14} {height(x - 14)}L{x} {height(x) - 38}L{x + 14} {height(x + 14)}z"
    art.shape(flag, bright[(first + at) % bright.size])
  }
}

fn add_garments(edit art: Figure, span: Int, luck: Luck, height: fn(Int) -> Int) {
  garments = choose_garments(span - 16, luck)
  gap = (span - garments.sum(garment => garment.width)) / (garments.size + 1)
  var left = gap, pegs = ""
  for at, garment in garments {
    (start, end) = (left + 10, left + garment.width - 10)
    top = min(height(start), height(end))
    dye = luck.at(at).about("dye").pick(bright).lighter(luck.at(at).about("faded").between(0, 45))
    art.shape(
      "M{start} {top}{garment.outline}",
      if luck.at(at).about("white").happens(35) { white } else { dye },
    )
    pegs += "M{start + 3} {top - 5}V{height(start) + 2}M{end - 3} {top - 5}V{height(end) + 2}"
    left += garment.width + gap
  }

  art.line(pegs, wood, 3.5)
}

fn choose_garments(room: Int, luck: Luck) -> List<Garment> {
  var garments = List<Garment>(), spare = room
  loop {
    fitting = Garment.all.filter(garment => garment.width <= spare)
    if fitting.is_empty() { return garments }
    garment = luck.at(garments.size).about("garment").pick(fitting)
    garments.push(garment)
    spare -= garment.width
  }
}
