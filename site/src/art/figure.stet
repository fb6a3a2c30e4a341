// The artwork is made of figures, such as a door or a cat. Each is a few SVG paths around an origin
// of its own, in centimeters, with y going up as it does in the rules.
import ./color { Color, ink, lamplight }

pub data Mark {
  path: Text,
  fill: Color? = none,
  glow: Color? = none,  // The fill once the lamps are lit.
  stroke: Color? = none,
  stroke_width: F64 = 0.0,
  opacity: F64 = 1.0,
}

// A line of text, centered on its point.
pub data Lettering { text: Text, x: Int, y: Int, size: Int, color: Color }

pub const sign_font: Literal = "Georgia, 'Times New Roman', serif"

pub fn Lettering.baseline(self) -> Int { @y - @size / 3 }

// How far it may reach to each side of its point, whichever of the usual serifs it's set in.
pub fn Lettering.reach(self) -> Int {
  var width = 0
  for letter in @text.chars { width += letter_width(letter) }
  (width * @size).ceil_div(200)
}

// In hundredths of the size. These are DejaVu Serif Bold's, which is wider than Georgia and Times.
table letter_width(letter: Char) -> Int {
  'I'                      => 47
  'F' or 'L' or 'S' or 'Y' => 73
  'A' or 'E' or 'É' or 'T' => 78
  'C'                      => 80
  'H'                      => 95
  'M' or 'W'               => 113
  else                     => 88
}

// The name becomes the class of the figure's group, on the page and in an exported file.
pub data Figure {
  name: Literal,
  x: Int,
  y: Int,
  marks: List<Mark> = [],
  lettering: Lettering? = none,
}

pub fn Figure.new(name: Literal, x: Int, y: Int) -> Figure { Figure { name, x, y } }

// A solid shape with an ink outline.
pub fn Figure.shape(edit self, path: Str, fill: Color) {
  @marks.push(Mark { path, fill, stroke: ink, stroke_width: 1.8 })
}

// A shape with a lamp behind it.
pub fn Figure.lamp(edit self, path: Str, by_day: Color, glow: Color = lamplight) {
  @marks.push(Mark { path, fill: by_day, glow, stroke: ink, stroke_width: 1.8 })
}

// A patch of color with no outline, such as a shadow.
pub fn Figure.wash(edit self, path: Str, fill: Color, opacity: F64 = 1.0) {
  @marks.push(Mark { path, fill, opacity })
}

pub fn Figure.line(edit self, path: Str, stroke: Color, width: F64, opacity: F64 = 1.0) {
  @marks.push(Mark { path, stroke, stroke_width: width, opacity })
}

pub fn Figure.shadow(edit self, path: Str) { @wash(path, ink, opacity: 0.16) }
