// How big the street comes out on paper.
import ./street { Street, verge }

pub const least_side = 5
pub const most_side = 5000

// A side of the printed banner, in centimeters.
pub type Side = Int where least_side <= it <= most_side

pub const least_panel = 30

pub type PanelWidth = Int where least_panel <= it <= most_side

pub const most_bleed = 50

// How many millimeters the picture runs on past each of the banner's edges, to be trimmed off.
pub type Bleed = Int where 0 <= it <= most_bleed

// What the street is to be printed for. All but the bleed are in centimeters.
pub data Sizes {
  height: Side = 60,
  wall: Side? = none,
  widest_panel: PanelWidth? = none,
  bleed: Bleed? = none,
}

// How wide a street of this length prints, in millimeters.
pub fn printed_width(street: Street, length: Int) -> Int {
  rounded((length + 2 * verge) * street.sizes.height * 10, street.frame().height())
}

// How long the street has to be to fill a wall.
pub fn length_to_fill(street: Street, wall: Side) -> Int {
  rounded(wall * street.frame().height(), street.sizes.height) - 2 * verge
}

// The others hold by how many millimeters the print misses the wall.
pub type Fit = fits | short(Int) | too_long(Int)

// A centimeter of street may print as more than a millimeter, and then no length might give just
// the wall's width. So the nearest length fits too.
pub fn fit(street: Street, wall: Side) -> Fit {
  spec printed = printed_width(street, street.length())
  claim match result {
    :fits => printed == 10 * wall or street.length() == length_to_fill(street, wall)
    :short(by) => by > 0 and printed + by == 10 * wall
    :too_long(by) => by > 0 and printed - by == 10 * wall
  }

  claim if street.length() == length_to_fill(street, wall) { result == :fits }

  excess = printed_width(street, street.length()) - 10 * wall
  if excess == 0 or street.length() == length_to_fill(street, wall) { return :fits }
  if excess < 0 { :short(-excess) } else { :too_long(excess) }
}

// The bleed is cut off, so it changes neither the banner's size nor its fit to a wall, nor the
// length that stretching and filling aim for.
pub proof fn bleed_is_trimmed_off(street: Street, bleed: Bleed?, length: Int, wall: Side) {
  spec bled = Street { ..street, sizes: Sizes { ..street.sizes, bleed } }
  claim bled.frame() == street.frame()
  claim printed_width(bled, length) == printed_width(street, length)
  claim length_to_fill(bled, wall) == length_to_fill(street, wall)
  claim fit(bled, wall) == fit(street, wall)
}

fn rounded(amount: Int, divisor: Int) -> Int { (amount + divisor / 2) / divisor }
