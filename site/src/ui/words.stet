// How the page writes its figures.
import ../rules/banner
import ../rules/bays { Bays, most_width }
import ../rules/facade { Facade }
import ../rules/house { House }
import ../rules/households { Household }
import ../rules/paper { centimeters }
import ../rules/scene { Scene }
import ../rules/street { Dial, Street }

// Written from whole centimeters, so that the figures on the page add up exactly.
pub fn meters(length: Int) -> Text { "{length / 100}.{(length % 100).zero_pad(2)} m" }

// Gives none if no wall is set.
pub fn fit(street: Street) -> Text? {
  match banner.fit(street, try street.sizes.wall) {
    :fits => "Fits your wall"
    :short(by) => "{centimeters(by)} cm short of your wall"
    :too_long(by) => "{centimeters(by)} cm too long for your wall"
  }
}

pub fn summary(scene: Scene) -> Text {
  [
    scene.plots.size.with_noun("house", "houses"),
    scene.plots.sum(plot => plot.households.size).with_noun("household", "households"),
    scene.plots.sum(plot => plot.facade.balcony_count()).with_noun("balcony", "balconies"),
    scene.air.lines.size.with_noun("line", "lines"),
    scene.air.baskets.size.with_noun("basket", "baskets"),
  ].join(" · ")
}

expect meters(1205) == "12.05 m" and meters(40) == "0.40 m"

pub table age(dial: Dial) -> Str {
  0..=14  => "Freshly painted"
  15..=44 => "Lived in"
  45..=74 => "Weathered"
  else    => "Crumbling"
}

pub table neighborliness(dial: Dial) -> Str {
  0..=19  => "Strangers"
  20..=44 => "Nodding terms"
  45..=74 => "Good neighbors"
  else    => "One big family"
}

// What will happen if the house is made wider.
pub fn next_bay(house: House, split: Bays) -> Text {
  if split.all.size == house.bay_limit {
    return "That's the most bays it may have, so its windows stretch."
  }

  needed = house.rhythm.width_for(split.all.size + 1)
  if needed > most_width {
    "No house is wide enough for another."
  } else {
    "Another bay fits at {meters(needed)}."
  }
}

pub fn floors(facade: Facade) -> Text {
  upper = facade.floors.upper.size.with_noun("upper floor", "upper floors")
  "{upper}, with {facade.balcony_count().with_noun("balcony", "balconies")}."
}

pub fn nameplate(household: Household) -> Text {
  apartment = household.apartment
  "Floor {apartment.level + 1}, no. {apartment.unit + 1}: {household.surname()}"
}
