// Splits a house's height into a ground floor, upper floors and a crown, which is the strip of wall
// that carries the cornice. Lengths are in centimeters.

pub const least_height = 900
pub const most_height = 2400
pub const least_ground = 420
pub const least_crown = 80

const low = 280
const ordinary = 320
const tall = 390

pub type Height = Int where least_height <= it <= most_height

pub table Stacking | label: Str {
  even             | "Even"
  grand            | "Grand first"
  tapering         | "Tapering"
  lofty            | "Lofty"
  modest           | "Low ceilings"
}

// The natural height of an upper floor. Level 0 is the one just above the ground floor.
fn Stacking.height_of(self, level: Size) -> Int {
  match self {
    :even => ordinary
    :grand => if level == 0 { tall } else { low }
    :tapering => max(low, tall - 35 * min(level, 4))
    :lofty => tall
    :modest => low
  }
}

// `headroom` is how far the tops of the windows and doors are above the floor.
pub data Floor { height: Int, headroom: Int }

pub type Floors {
  pub readonly height: Height,
  pub readonly ground: Int,
  pub readonly upper: List<Floor>,
  pub readonly crown: Int,
}
  claim @ground + @upper.sum(floor => floor.height) + @crown == @height
  claim @upper.size >= 1 and @ground >= least_ground and @crown >= least_crown
  // A person can walk through any door, and there's wall above it for a lintel.
  claim every floor in @upper { 205 <= floor.headroom <= floor.height - 75 }

// Fits as many floors as there's room for, and shares out what's left between them.
pub fn split(height: Height, stacking: Stacking) -> Floors {
  claim result.height == height

  var upper = List<Floor>(), spare = height - least_ground - least_crown
  while stacking.height_of(upper.size) <= spare {
    natural = stacking.height_of(upper.size)
    upper.push(Floor { height: natural, headroom: natural - 75 })
    spare -= natural
  }

  // The ground floor and the crown take a share each, and the crown takes the remainder too.
  share = spare / (upper.size + 2)
  for edit floor in upper { floor.height += share }
  crown = least_crown + spare - share * (upper.size + 1)
  Floors { height, ground: least_ground + share, upper, crown }
}

// How far an upper floor is above the sidewalk.
pub fn Floors.bottom_of(self, level: Size) -> Int {
  require level <= @upper.size

  @ground + @upper[..level].sum(floor => floor.height)
}
