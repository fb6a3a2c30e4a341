// What's behind and below the houses. It's drawn in tiles, so that it runs on for any length and
// holds still while the street is stretched.
import ../rules/geometry { Box }
import ../rules/luck { Luck }
import ../rules/street { Light }
import ./color { Color, ink, lamplight, leaf, stone, white, wood }
import ./figure { Figure }
import ./lighting { Sky }
import ./paths { arch, between, circle, levels, oval, rect, repeat, spread }

pub const tile_width = 1800

const curb = -72
const cobbles = Color(0x8f8a8c)

// The first and the last of the tiles that it takes to cover a box.
pub fn tiles_across(box: Box) -> (Int, Int) {
  claim result.0 * tile_width <= box.left and box.right < (result.1 + 1) * tile_width

  (box.left.floor_div(tile_width), box.right.floor_div(tile_width))
}

// The sky has colors of its own for each light, so these figures aren't to be tinted.
pub fn sky(tile: Int, top: Int, light: Light) -> Figure {
  luck = Luck { seed: 11 }.at(tile)
  var art = Figure("clouds", tile * tile_width, top)
  if light == :night {
    stars = List.filled_by(26, at => luck.at(at))
    dots = stars.map(
      star => circle(
        star.about("x").between(0, tile_width),
        -star.about("y").between(20, 900),
        star.between(2, 5),
      )
    )
    art.wash(dots.join(""), white, opacity: 0.85)
  }

  if tile == 1 and light == :night {
    art.wash("M0 -130a85 85 0 1 0 70 -125a72 72 0 0 1 -70 125z", lamplight.lighter(55))
  }

  (x, y) = (luck.about("x").between(350, tile_width - 350), -luck.about("y").between(230, 480))
  cloud = arch(x - 260, y, 200, 70, 70)
    + arch(x - 140, y, 250, 140, 140)
    + arch(x + 40, y, 190, 95, 95)
    + arch(x + 170, y, 150, 45, 45)
  art.wash(cloud, Sky.of(light).cloud, opacity: 0.85)
  if light != :night and luck.about("birds").happens(60) {
    flock = (x + 900) % (tile_width - 200)
    art.line(
      bird(flock, -200) + bird(flock + 90, -150) + bird(flock + 130, -235),
      ink,
      4.0,
      opacity: 0.55,
    )
  }

  art
}

fn bird(x: Int, y: Int) -> Text { "M{x} {y}q14 14 26 -6q12 20 26 6" }

// The rest of the town, on a hill in the haze.
pub fn town(tile: Int, light: Light) -> Figure {
  luck = Luck { seed: 12 }.at(tile)
  colors = Sky.of(light)
  var art = Figure("town", tile * tile_width, 0)
  art.wash(landmark(luck) + roofs(luck, 1050, 1350), colors.distance.toward(colors.horizon, 45))
  art.wash(roofs(luck.about("nearer"), 680, 1000), colors.distance)
  windows = repeat(between(0, 680, 135), y => repeat(spread(0, tile_width, 100), x => {
    if luck.at(x).at(y).happens(55) { arch(x - 14, y, 28, 56, 12) } else { "" }
  }))

  art.wash(
    windows,
    if light == :night { lamplight } else { colors.distance.darker(25) },
    opacity: 0.6,
  )
  art
}

fn roofs(luck: Luck, lowest: Int, highest: Int) -> Text {
  repeat(spread(0, tile_width, 300), x => {
    "M{x - 152} 0h304v{luck.at(x).between(lowest, highest)}h14l-166 70l-166 -70h14z"
  })
}

// A dome or a bell tower.
fn landmark(luck: Luck) -> Text {
  x = luck.about("landmark").between(300, tile_width - 300)
  if luck.about("dome").happens(50) {
    rect(x - 190, 0, 380, 1440)
      + arch(x - 165, 1440, 330, 220, 200)
      + arch(x - 26, 1640, 52, 110, 40)
  } else {
    rect(x - 75, 0, 150, 1560) + "M{x - 92} 1540h184v26l-34 14l-58 190l-58 -190l-34 -14z"
  }
}

// Steps that climb away between two houses, toward a tree.
pub fn alley(width: Int) -> Figure {
  var art = Figure("alley", 0, 0)
  if width >= 200 { add_tree(edit art, width / 2, 150) }
  art.shape(rect(0, 0, width, 215), stone.darker(22))
  inset = width / 4
  art.shape("M0 0H{width}L{width - inset} 215H{inset}z", stone.lighter(25))
  steps = repeat(between(0, 215, 24), y => levels([y], inset * y / 215, width - inset * y / 215))
  art.line(steps, stone.darker(35), 3.0)
  art
}

// An orange tree, which closes each end of the street.
pub fn tree() -> Figure {
  var art = Figure("tree", 0, 0)
  add_tree(edit art, 0, 0)
  art
}

fn add_tree(edit art: Figure, x: Int, y: Int) {
  art.shape("M{x - 13} {y}h26l-6 200h-14z", wood.darker(20))
  crown = circle(x - 58, y + 235, 62)
    + circle(x + 58, y + 240, 62)
    + circle(x, y + 310, 80)
    + circle(x, y + 225, 60)
  art.line(crown, ink, 3.6)
  art.wash(crown, leaf)
  art.wash(oval(x - 20, y + 335, 42, 34) + oval(x - 72, y + 252, 30, 26), leaf.lighter(18))
  fruit = [(-70, 222), (-28, 275), (12, 345), (40, 290), (78, 232), (10, 212)]
  art.wash(fruit.map(((dx, dy)) => circle(x + dx, y + dy, 9)).join(""), Color(0xf59e2c))
}

// The sidewalk, and the cobbles down to the bottom of the picture.
pub fn pavement(tile: Int, bottom: Int) -> Figure {
  var art = Figure("pavement", tile * tile_width, 0)

  // Each tile reaches a little under the next, or a hairline would show between them.
  art.wash(rect(0, bottom, tile_width + 10, -bottom), cobbles)
  art.wash(rect(0, curb, tile_width + 10, -curb), stone.lighter(40))
  art.wash(rect(0, curb, tile_width + 10, 16), stone.darker(10))
  art.line(
    repeat(spread(0, tile_width, 120), x => "M{x} 0l-14 {curb + 16}v-16"),
    stone.darker(35),
    2.0,
  )
  art.line(levels([0, curb + 16, curb], 0, tile_width), ink, 1.8)
  for row, y in spread(bottom, curb, 26) { add_cobbles(edit art, row, y) }
  art
}

// More cobbles, below a pavement that ends at `top`. A deeper pavement would move its own rows.
pub fn road(tile: Int, top: Int, bottom: Int) -> Figure {
  var art = Figure("road", tile * tile_width, 0)

  // It reaches up behind the pavement and the foot of the town, so no paper shows where they meet.
  art.wash(rect(0, bottom, tile_width + 10, 20 - bottom), cobbles)
  for row in 1..=(top - bottom).ceil_div(24) { add_cobbles(edit art, row, top + 12 - 24 * row) }
  art
}

fn add_cobbles(edit art: Figure, row: Int, y: Int) {
  stones = repeat(spread(0, tile_width, 60), x => "M{x - 30 + row % 2 * 20} {y}h34")
  art.line(stones, cobbles.lighter(16), 17.0)
}
