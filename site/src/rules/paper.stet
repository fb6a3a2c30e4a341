// Where the picture lies on the printed banner. The banner's width is rounded to a millimeter, so
// the two aren't quite the same shape, and SVG centers the picture at the largest scale that fits.
// On a low banner, that moves things by as much as a basket's width.
import ./banner { Bleed, printed_width }
import ./geometry { Box }
import ./street { Street }

// The picture's `frame` is in the street's centimeters, and the rest is in millimeters. `width` and
// `height` are the banner's, once its bleed is trimmed off.
pub data Paper { frame: Box, width: Int, height: Int, bleed: Bleed = 0 }
  where frame.left < frame.right and frame.bottom < frame.top and width > 0 and height > 0

pub fn Paper.new(street: Street) -> Paper {
  Paper {
    frame: street.frame(),
    width: printed_width(street, street.length()),
    height: 10 * street.sizes.height,
    bleed: street.sizes.bleed else 0,
  }
}

pub fn Paper.file_width(self) -> Int { @width + 2 * @bleed }
pub fn Paper.file_height(self) -> Int { @height + 2 * @bleed }

// A length on paper, as the page and the files both write it.
pub fn centimeters(millimeters: Int) -> Text { "{millimeters / 10}.{millimeters % 10}" }

// So many millimeters of paper show so many centimeters of street.
fn Paper.scale(self) -> (Int, Int) {
  if @width * @frame.height() <= @height * @frame.width() {
    (@width, @frame.width())
  } else {
    (@height, @frame.height())
  }
}

// The part of the street that's painted. With a bleed, that takes in the sliver which centering
// leaves, or there would be a white line at the cut.
pub fn Paper.painted(self) -> Box {
  claim if @bleed == 0 { result == @frame } else { @is_filled_by(result) }

  if @bleed == 0 { return @frame }
  (printed, real) = @scale()
  beside = (@file_width() * real - @frame.width() * printed).ceil_div(2 * printed)
  above = (@file_height() * real - @frame.height() * printed).ceil_div(2 * printed)
  Box {
    left: @frame.left - beside,
    bottom: @frame.bottom - above,
    right: @frame.right + beside,
    top: @frame.top + above,
  }
}

// Whether a box that's centered on the frame reaches the file's four edges, at the banner's scale.
// That's the smaller of two, so the box has to be large enough at each.
spec fn Paper.is_filled_by(self, box: Box) -> Bool {
  (across, up) = (@width + 2 * @bleed, @height + 2 * @bleed)
  box.left + box.right == @frame.left + @frame.right
    and box.bottom + box.top == @frame.bottom + @frame.top
    and [(@width, @frame.width()), (@height, @frame.height())].all(((printed, real)) => {
      box.width() * printed >= across * real and box.height() * printed >= up * real
    })
}

// The millimeters from the banner's left edge that enclose a stretch of the street.
pub fn Paper.enclose(self, left: Int, right: Int) -> (Int, Int) {
  (printed, real) = @scale()
  start = @width * real - (@frame.left + @frame.right) * printed
  (
    (start + 2 * left * printed).floor_div(2 * real),
    (start + 2 * right * printed).ceil_div(2 * real),
  )
}

// How many centimeters of street this many millimeters show.
pub fn Paper.extent(self, millimeters: Int) -> F64 {
  (printed, real) = @scale()
  F64(millimeters * real) / F64(printed)
}

// The place in the street that's this many millimeters from the banner's left edge.
pub fn Paper.x_at(self, place: Int) -> F64 {
  (F64(@frame.left + @frame.right) + @extent(2 * place - @width)) / 2.0
}
