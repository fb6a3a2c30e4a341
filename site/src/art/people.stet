// People. Each is about 170 cm tall, with the origin between their feet.
import ../rules/geometry { Point }
import ../rules/luck { Luck }
import ../rules/residents { Resident }
import ./color { Color, bright, ink, white }
import ./figure { Figure }
import ./paths { circle, oval }

const skins: List<Color> = [0xf6d2b3, 0xe8b48c, 0xcf9568, 0xa46b45, 0x7a4c33].map(hex => Color(hex))

const hairs: List<Color> =
  [0x2e2422, 0x2e2422, 0x5c3a25, 0xa3522b, 0xd9b25f, 0xdedad2].map(hex => Color(hex))

const trousers: List<Color> = [0x34435e, 0x5b4a3f, 0x4a6b8a, 0xd9cbb0].map(hex => Color(hex))

pub fn resident(person: Resident) -> Figure {
  (feet, luck) = (person.feet, person.luck)
  var art = Figure("resident", feet.x, feet.y)

  // At a window, only what's above the sill can be seen.
  if person.opening == :door { add_legs(edit art, luck, stride: 7) }
  add_body(edit art, luck)
  hand = Point { x: person.hand.x - feet.x, y: person.hand.y - feet.y }
  add_arm(edit art, Point { x: if hand.x < 0 { 14 } else { -14 }, y: 100 }, luck)
  add_arm(edit art, hand, luck)
  art
}

// Someone on the sidewalk, with one hand at this point and the other by their side.
pub fn standing(x: Int, y: Int, hand: Point, luck: Luck) -> Figure {
  var art = Figure("passerby", x, y)
  add_legs(edit art, luck, 11)
  add_body(edit art, luck)
  add_arm(edit art, Point { x: if hand.x < 0 { 23 } else { -23 }, y: 88 }, luck)
  add_arm(edit art, hand, luck)
  art
}

fn shirt_of(luck: Luck) -> Color { luck.about("shirt").pick(bright + [white]) }
fn skin_of(luck: Luck) -> Color { luck.about("skin").pick(skins) }

fn add_legs(edit art: Figure, luck: Luck, stride: Int) {
  legs = "M-7 86L{-stride} 9M7 86L{stride} 9"
  if luck.about("skirt").happens(45) {
    art.line(legs, skin_of(luck), 9.0)
    art.shape("M-25 42q25 -7 50 0l-10 50h-30z", luck.about("skirt color").pick(bright).darker(15))
  } else {
    art.line(legs, luck.about("trousers").pick(trousers), 15.0)
  }

  art.wash(oval(-stride, 4, 9, 4) + oval(stride, 4, 9, 4), ink)
}

fn add_body(edit art: Figure, luck: Luck) {
  hair = luck.about("hair").pick(hairs)
  hairstyle = luck.about("hairstyle").between(0, 3)
  if hairstyle == 0 { art.shape("M-18 132h36v22c0 26 -36 26 -36 0z", hair) }
  if hairstyle == 1 { art.shape(circle(0, 173, 8), hair) }
  if hairstyle == 2 { art.shape(circle(0, 159, 20), hair) }
  art.shape("M-16 90h32l4 36q0 12 -20 12t-20 -12z", shirt_of(luck))
  art.shape(oval(0, 153, 14, 15), skin_of(luck))
  art.wash("M-15 153c-2 24 32 24 30 0q-4 9 -12 10q-10 -1 -18 -10z", hair)
  art.line("M-5 153v1M5 153v1M-4 146q4 -4 8 0", ink, 2.2)
}

// The arm starts at the shoulder on the hand's side, and its elbow bends outward and down.
fn add_arm(edit art: Figure, hand: Point, luck: Luck) {
  side = if hand.x < 0 { -1 } else { 1 }
  arm = "M{side * 16} 128Q{side * max(hand.x.abs(), 28)} {(hand.y + 100) / 2} {hand.x} {hand.y}"
  art.line(arm, ink, 12.0)
  art.line(arm, shirt_of(luck), 8.5)
  art.shape(circle(hand.x, hand.y, 5), skin_of(luck))
}
