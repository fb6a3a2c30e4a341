// The whole design: a row of houses, and the ways to change it.
import json { Json }
import ./banner { Sizes }
import ./bays { Width, least_width, most_width }
import ./floors { Height }
import ./geometry { Box }
import ./house { House }
import ./luck { Luck }

pub const most_houses = 20
pub const verge = 320

pub type Dial = Int where 0 <= it <= 100

pub table Light | label: Str {
  morning       | "Morning"
  noon          | "Noon"
  sunset        | "Sunset"
  night         | "Night"
  ink           | "Blue ink"
}

pub data Street {
  houses: List<House>,
  age: Dial = 0,
  neighborliness: Dial = 65,
  light: Light = :morning,
  sizes: Sizes = Sizes {},
} where 1 <= houses.size <= most_houses and has_distinct_ids(houses)

pub Street is Json

fn has_distinct_ids(houses: [House]) -> Bool {
  houses.all(house => houses.count(other => other.id == house.id) == 1)
}

pub proof fn ids_differ(street: Street) {
  claim every later in 0..street.houses.size {
    every earlier in 0..later { street.houses[earlier].id != street.houses[later].id }
  }
}

pub fn Street.position_of(self, id: Int) -> Size? { @houses.find_where(house => house.id == id) }

pub fn Street.is_full(self) -> Bool { @houses.size == most_houses }

// The last house has nothing on its right, so its alley isn't part of the street.
pub fn Street.alley_after(self, position: Size) -> Int {
  if position + 1 < @houses.size { @houses[position].alley } else { 0 }
}

pub fn Street.left_of(self, position: Size) -> Int {
  @houses[..position].sum(house => house.width + house.alley)
}

pub fn Street.length(self) -> Int {
  last = @houses.size - 1
  @left_of(last) + @houses[last].width
}

// How high a house can be without making the picture any higher.
pub fn Street.headroom(self) -> Height {
  max(@houses.map(house => house.height).max() else panic("a street has a house"), 1480)
}

// The edges of the picture, which has a tree at each end, the road below and some sky above.
pub fn Street.frame(self) -> Box {
  Box { left: -verge, bottom: -170, right: @length() + verge, top: @headroom() + 420 }
}

fn Street.alleys(self) -> Int { @length() - @houses.sum(house => house.width) }

pub fn Street.shortest(self) -> Int { @alleys() + @houses.size * least_width }
pub fn Street.longest(self) -> Int { @alleys() + @houses.size * most_width }

// Puts a house to the right of the one at `position`, under a new id, which is returned.
pub fn Street.add_after(edit self, position: Size, house: House) -> Int {
  require position < @houses.size < most_houses
  claim @houses
    == (old @houses)[..position + 1]
      + [House { ..house, id: result }]
      + (old @houses)[position + 1..]

  var id = 1
  while @position_of(id) is not none { id += 1 }
  @houses.insert(position + 1, House { ..house, id })
  id
}

// Makes the street this long, or as nearly as its houses allow. The alleys stay as they are.
pub fn Street.stretch_to(edit self, length: Int) {
  claim @length() == length.clamp((old self).shortest(), (old self).longest())
  claim @houses.size == (old @houses).size
  claim every at, house in @houses { house == House { ..(old @houses)[at], width: house.width } }
  claim are_in_proportion((old @houses).map(it => it.width), @houses.map(it => it.width))

  total = length.clamp(@shortest(), @longest()) - @alleys()
  widths = rescale(@houses.map(house => house.width), total)
  for at, width in widths { @houses[at].width = width }
}

spec fn are_in_proportion(before: [Width], after: [Width]) -> Bool {
  before.size == after.size and every one in 0..after.size {
    every other in 0..after.size {
      keeps_pace(before[one], after[one], before[other], after[other])
    }
  }
}

// Give or take a centimeter, a house has grown by no greater a factor than another, unless it's at
// its narrowest or the other is at its widest.
spec fn keeps_pace(was: Width, now: Width, other_was: Width, other_now: Width) -> Bool {
  now == least_width or other_now == most_width or (now - 1) * other_was <= (other_now + 1) * was
}

// Keeps the widths in proportion, as far as the limits on a house's width allow.
fn rescale(widths: [Width], total: Int) -> List<Width> {
  require widths.size * least_width <= total <= widths.size * most_width
  claim result.size == widths.size and result.sum() == total
  claim are_in_proportion(widths, result)

  // This closes in on two scales that are a step apart.
  var low: Scale = 0, high: Scale = largest_scale
  while high - low > 1 {
    // The total is always between them.
    invariant widths.sum(it => at_scale(it, low)) <= total <= widths.sum(it => at_scale(it, high))

    middle: Scale = (low + high) / 2
    if widths.sum(it => at_scale(it, middle)) <= total { low = middle } else { high = middle }
  }

  // Houses take that last step until there's nothing to spare.
  var scaled = List<Width>(), spare = total - widths.sum(it => at_scale(it, low))
  for at, width in widths {
    invariant scaled.size == at and spare >= 0
    invariant scaled.sum() + spare + widths[at..].sum(it => at_scale(it, low)) == total
    invariant scaled.sum() + widths[at..].sum(it => at_scale(it, high)) >= total

    step = min(spare, at_scale(width, high) - at_scale(width, low))
    scaled.push(at_scale(width, low) + step)
    spare -= step
  }

  prove every one in 0..widths.size {
    every other in 0..widths.size {
      keeps_pace(widths[one], scaled[one], widths[other], scaled[other])
    }
  } by {
    a_step_is_small(low, high, widths[one], scaled[one], widths[other], scaled[other])
  }

  scaled
}

// A scale is in steps so fine that none adds more than a centimeter to a house. At the largest,
// every house is at its widest.
const full_scale = most_width
const largest_scale = full_scale * most_width / least_width

type Scale = Int where 0 <= it <= largest_scale

fn at_scale(width: Width, scale: Scale) -> Width {
  (width * scale / full_scale).clamp(least_width, most_width)
}

// Two houses keep pace if one is at most a step of scale ahead of the other.
proof fn a_step_is_small(
  low: Scale,
  high: Scale,
  was: Width,
  now: Width,
  other_was: Width,
  other_now: Width,
) {
  require high == low + 1 and now <= at_scale(was, high) and at_scale(other_was, low) <= other_now
  claim keeps_pace(was, now, other_was, other_now)

  if now > least_width and other_now < most_width {
    prove (now - 1) * full_scale * other_was <= was * low * other_was
  }
}

pub fn Street.invent(luck: Luck, count: Size) -> Street {
  require 1 <= count <= most_houses

  var houses = List.filled_by(count, at => House.invent(at + 1, luck.at(at)))
  for at in 1..count { houses[at] = houses[at].beside(houses[at - 1]) }
  Street { houses }
}
