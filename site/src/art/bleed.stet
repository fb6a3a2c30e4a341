// What a file has past the picture's frame, so that the scenery runs on into the bleed. The sky's
// color and the frame's own tiles only need a wider clip.
import ../rules/geometry { Box }
import ./backdrop { tile_width, tiles_across }
import ./layers { Layer, Placed }

// The road below the frame, and the tiles on its left. These are drawn first.
pub fn behind(frame: Box, painted: Box) -> Layer {
  claim every placed in result.parts { placed.part is :road(_, _, _) | :tile(_, _, _) }

  (first, last) = tiles_across(painted)
  var parts = List<Placed>()
  for index in first..=last {
    parts.push(Placed { part: :road(index, frame.bottom, painted.bottom) })
  }

  for index in first..tiles_across(frame).0 {
    parts.push(Placed { part: :tile(index, frame.top, frame.bottom) })
  }

  Layer { name: "bleed-behind", parts }
}

// The tiles on the frame's right. A tile's eaves and cobbles reach over the one before it, so these
// have to be clipped to keep them off the banner.
pub fn beyond(frame: Box, painted: Box) -> Layer {
  claim every placed in result.parts { placed.part is :tile(_, _, _) }

  var parts = List<Placed>()
  for index in tiles_across(frame).1 + 1..=tiles_across(painted).1 {
    // Each is drawn as the tile after it, since the clip could cut tile 1's moon in two.
    parts.push(Placed { part: :tile(index + 1, frame.top, frame.bottom), x: -tile_width })
  }

  Layer { name: "bleed-beyond", parts }
}
