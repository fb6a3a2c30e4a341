// What the illustrator chooses about one house.
import ./bays { BayLimit, Rhythm, Width }
import ./floors { Height, Stacking }
import ./luck { Luck }

pub table Balconies | label: Str {
  everywhere        | "Everywhere"
  middle            | "Middle"
  checkered         | "Checkered"
  galleries         | "Galleries"
  scattered         | "Scattered"
  nowhere           | "None"
}

pub data House {
  key id: Int,
  luck: Luck,
  width: Width = 1000,
  height: Height = 1500,
  rhythm: Rhythm = :even,
  bay_limit: BayLimit = bays.most_bays,
  stacking: Stacking = :even,
  balconies: Balconies = :checkered,
}

pub fn House.has_balcony(self, level: Size, bay: Size, bay_count: Size) -> Bool {
  from_end = min(bay, bay_count - 1 - bay)
  match @balconies {
    :everywhere => true
    :middle => from_end == (bay_count - 1) / 2
    :checkered => (from_end + level) % 2 == 0
    :galleries => level % 2 == 0
    :scattered => @luck.about("balcony").at(level).at(bay).happens(45)
    :nowhere => false
  }
}
