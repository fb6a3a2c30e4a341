// Pieces of SVG path data, which can be joined with +. All the closed ones go the same way round,
// so that they merge where they overlap and leave no hole.
import ../rules/geometry { Box }

pub fn rect(left: Int, bottom: Int, width: Int, height: Int) -> Text {
  "M{left} {bottom}h{width}v{height}h{-width}z"
}

pub fn boxes(all: [Box]) -> Text {
  all.map(box => rect(box.left, box.bottom, box.width(), box.height())).join("")
}

pub fn oval(x: Int, y: Int, half_width: Int, half_height: Int) -> Text {
  arc = "a{half_width} {half_height} 0 0 1"
  "M{x - half_width} {y}{arc} {2 * half_width} 0{arc} {-2 * half_width} 0z"
}

pub fn circle(x: Int, y: Int, radius: Int) -> Text { oval(x, y, radius, radius) }

// A rectangle whose top `rise` is rounded off.
pub fn arch(left: Int, bottom: Int, width: Int, height: Int, rise: Int) -> Text {
  if rise == 0 { return rect(left, bottom, width, height) }
  "M{left} {bottom}h{width}v{height - rise}a{F64(width) / 2.0} {rise} 0 0 1 {-width} 0z"
}

// The places that divide a span into equal steps of about this size, leaving out both ends.
pub fn between(from: Int, to: Int, step: Int) -> List<Int> {
  count = max(1, (to - from + step / 2) / step)
  List.filled_by(count - 1, at => from + (to - from) * (at + 1) / count)
}

// The middles of equal steps of about this size that fill a span.
pub fn spread(from: Int, to: Int, step: Int) -> List<Int> {
  count = max(1, (to - from + step / 2) / step)
  List.filled_by(count, at => from + (to - from) * (2 * at + 1) / (2 * count))
}

// Repeats a piece of path at each place.
pub fn repeat(places: [Int], piece: fn(Int) -> Text) -> Text { places.map(piece).join("") }

pub fn uprights(places: [Int], bottom: Int, top: Int) -> Text {
  repeat(places, x => "M{x} {bottom}V{top}")
}

pub fn levels(places: [Int], left: Int, right: Int) -> Text {
  repeat(places, y => "M{left} {y}H{right}")
}

test "a pattern fits a span of any length" {
  expect between(0, 100, 26) == [25, 50, 75]
  expect spread(100, 200, 45) == [125, 175]
  expect between(0, 10, 50) == [] and spread(0, 10, 50) == [5]
}
