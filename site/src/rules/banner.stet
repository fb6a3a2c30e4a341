// How big the street comes out on paper.
import ./street { Street, verge }

pub const least_side = 5
pub const most_side = 5000

// A side of the printed banner, in centimeters.
pub type Side = Int where least_side <= it <= most_side

pub const least_panel = 30

pub type PanelWidth = Int where least_panel <= it <= most_side

// What the street is to be printed for, in centimeters.
pub data Sizes { height: Side = 60, wall: Side? = none, widest_panel: PanelWidth? = none }

// How wide a street of this length prints, in millimeters.
pub fn printed_width(street: Street, length: Int) -> Int {
  rounded((length + 2 * verge) * street.sizes.height * 10, street.frame().height())
}

// How long the street has to be to fill a wall.
pub fn length_to_fill(street: Street, wall: Side) -> Int {
  rounded(wall * street.frame().height(), street.sizes.height) - 2 * verge
}

fn rounded(amount: Int, divisor: Int) -> Int { (amount + divisor / 2) / divisor }
