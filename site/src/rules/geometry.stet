// The street is seen straight on. Lengths are whole centimeters, x runs along the street, and y is
// the height above the sidewalk.

pub data Point { x: Int, y: Int }
pub data Box { left: Int, bottom: Int, right: Int, top: Int }

pub fn Point.moved(self, by: Int) -> Point { Point { ..self, x: @x + by } }

pub fn Box.width(self) -> Int { @right - @left }
pub fn Box.height(self) -> Int { @top - @bottom }
pub fn Box.middle(self) -> Int { @left + @width() / 2 }

pub fn Box.moved(self, by: Int) -> Box { Box { ..self, left: @left + by, right: @right + by } }

// Claims say these in place of calling `moved`, so that a slip there can't hide.

pub spec fn Point.is_moved(self, point: Point, by: Int) -> Bool {
  @x == point.x + by and @y == point.y
}

pub spec fn Box.is_moved(self, box: Box, by: Int) -> Bool {
  @left == box.left + by and @right == box.right + by and @bottom == box.bottom and @top == box.top
}

// Boxes that only touch don't overlap.
pub fn Box.overlaps(self, other: Box) -> Bool {
  // Every claim about a clear route relies on this. Two boxes overlap just if the part that they
  // have in common has some width and some height.
  claim if @left < @right
      and @bottom < @top
      and other.left < other.right
      and other.bottom < other.top {
    result
      == (max(@left, other.left) < min(@right, other.right)
        and max(@bottom, other.bottom) < min(@top, other.top))
  }

  @left < other.right and other.left < @right and @bottom < other.top and other.bottom < @top
}

test "boxes overlap when they share some area, and not when they only touch" {
  box = Box { left: 0, bottom: 0, right: 10, top: 10 }
  expect box.overlaps(box.moved(9)) and box.overlaps(box.moved(-9))
  expect not box.overlaps(box.moved(10)) and not box.overlaps(box.moved(-10))
  expect not box.overlaps(Box { ..box, bottom: 10, top: 20 })
  expect box.overlaps(Box { left: 4, bottom: -5, right: 6, top: 15 })
}
