import ../helpers { plain_house }
import ./bays { Width }

// Its picture is 640 cm wider than the house, and 2070 cm high.
fn one_house(width: Width, height: Side) -> Street {
  Street { houses: [plain_house(1, width)], sizes: Sizes { height } }
}

test "any length that prints at the wall's width fits it" {
  fits = [1082, 1084, 1085, 1086, 1087].map(width => fit(one_house(width, 60), 50))
  expect fits == [Fit.short(1), :fits, :fits, :fits, :too_long(1)]
}

test "so does the length that stretching aims for, even if it prints a little off" {
  street = one_house(602, 5000)
  expect length_to_fill(street, 3001) == 602 and printed_width(street, 602) == 30_000
  expect fit(street, 3001) == :fits and fit(street, 3002) == :short(20)
}
