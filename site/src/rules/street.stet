// The whole design: a row of houses, and the ways to change it.
import json { Json }
import ./bays { Width, least_width, most_width }
import ./geometry { Box }
import ./house { House }
import ./luck { Luck }

pub const most_houses = 20
pub const verge = 320

pub type Dial = Int where 0 <= it <= 100

pub table Light | label: Str {
  morning       | "Morning"
  noon          | "Noon"
  sunset        | "Sunset"
  night         | "Night"
  ink           | "Blue ink"
}

pub data Street {
  houses: List<House>,
  age: Dial = 0,
  neighborliness: Dial = 65,
  light: Light = :morning,
} where 1 <= houses.size <= most_houses and has_distinct_ids(houses)

pub Street is Json

fn has_distinct_ids(houses: [House]) -> Bool {
  houses.all(house => houses.count(other => other.id == house.id) == 1)
}

pub proof fn ids_differ(street: Street) {
  claim every later in 0..street.houses.size {
    every earlier in 0..later { street.houses[earlier].id != street.houses[later].id }
  }
}

pub fn Street.position_of(self, id: Int) -> Size? { @houses.find_where(house => house.id == id) }

pub fn Street.is_full(self) -> Bool { @houses.size == most_houses }

// The last house has nothing on its right, so its alley isn't part of the street.
pub fn Street.alley_after(self, position: Size) -> Int {
  if position + 1 < @houses.size { @houses[position].alley } else { 0 }
}

pub fn Street.left_of(self, position: Size) -> Int {
  @houses[..position].sum(house => house.width + house.alley)
}

pub fn Street.length(self) -> Int {
  last = @houses.size - 1
  @left_of(last) + @houses[last].width
}

// The edges of the picture, which has a tree at each end, the road below and some sky above.
pub fn Street.frame(self) -> Box {
  tallest = @houses.map(house => Int(house.height)).max() else panic("a street has a house")
  Box { left: -verge, bottom: -170, right: @length() + verge, top: max(tallest + 420, 1900) }
}

fn Street.alleys(self) -> Int { @length() - @houses.sum(house => house.width) }

pub fn Street.shortest(self) -> Int { @alleys() + @houses.size * least_width }
pub fn Street.longest(self) -> Int { @alleys() + @houses.size * most_width }

// Puts a house to the right of the one at `position`, under a new id, which is returned.
pub fn Street.add_after(edit self, position: Size, house: House) -> Int {
  require position < @houses.size < most_houses

  var id = 1
  while @position_of(id) is not none { id += 1 }
  @houses.insert(position + 1, House { ..house, id })
  id
}

// Makes the street this long, or as nearly as its houses allow. The alleys stay as they are.
pub fn Street.stretch_to(edit self, length: Int) {
  claim @length() == length.clamp((old self).shortest(), (old self).longest())
  claim @houses.size == (old @houses).size
  claim every at, house in @houses { house == House { ..(old @houses)[at], width: house.width } }
  claim are_in_proportion((old @houses).map(it => it.width), @houses.map(it => it.width))

  total = length.clamp(@shortest(), @longest()) - @alleys()
  widths = rescale(@houses.map(house => house.width), total)
  for at, width in widths { @houses[at].width = width }
}

// Give or take a centimeter, no house has grown by a greater factor than another, unless it's at
// its narrowest or the other is at its widest.
spec fn are_in_proportion(before: [Width], after: [Width]) -> Bool {
  before.size == after.size and every one in 0..after.size {
    every other in 0..after.size {
      after[one] == least_width
        or after[other] == most_width
        or (after[one] - 1) * before[other] <= (after[other] + 1) * before[one]
    }
  }
}

// Keeps the widths in proportion, as far as the limits on a house's width allow.
fn rescale(widths: [Width], total: Int) -> List<Width> {
  require widths.size * least_width <= total <= widths.size * most_width
  claim result.size == widths.size and result.sum() == total
  claim are_in_proportion(widths, result)

  var scaled = List<Width>(), remaining = total
  for at, width in widths {
    invariant scaled.size == at and scaled.sum() + remaining == total
    invariant (widths.size - at) * least_width <= remaining <= (widths.size - at) * most_width

    fair = remaining * width / widths[at..].sum()

    // Each house leaves an amount that the ones after it are able to take up.
    later = widths.size - at - 1
    least = max(least_width, remaining - later * most_width)
    most = min(most_width, remaining - later * least_width)
    chosen = fair.clamp(least, most)
    scaled.push(chosen)
    remaining -= chosen
  }

  scaled
}

pub fn Street.invent(luck: Luck, count: Size) -> Street {
  require 1 <= count <= most_houses

  var houses = List.filled_by(count, at => House.invent(at + 1, luck.at(at)))
  for at in 1..count { houses[at] = houses[at].beside(houses[at - 1]) }
  Street { houses }
}
