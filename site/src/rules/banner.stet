// How big the street comes out on paper.
import ./street { Street, verge }

pub const least_side = 5
pub const most_side = 5000

// A side of the printed banner, in centimeters.
pub type Side = Int where least_side <= it <= most_side

// How wide a street of this length prints, in millimeters.
pub fn printed_width(street: Street, length: Int, height: Side) -> Int {
  rounded((length + 2 * verge) * height * 10, street.frame().height())
}

// How long the street has to be to fill a banner.
pub fn length_to_fill(street: Street, width: Side, height: Side) -> Int {
  rounded(width * street.frame().height(), height) - 2 * verge
}

fn rounded(amount: Int, divisor: Int) -> Int { (amount + divisor / 2) / divisor }
