// Adds invented houses on the right, until the street fits its wall.
import ./banner { Side, fit, length_to_fill }
import ./bays { Width, least_width, most_width }
import ./house { Alley, House }
import ./luck { Luck }
import ./street { Street, most_houses }

// An ordinary house is this wide, and takes about `usual_pitch` with its share of the alleys.
const least_ordinary = 650
const most_ordinary = 1400
const usual_pitch = 1150

pub type Refusal = long_enough | no_more_houses | too_little_room | too_much_room

// It starts after the last house's alley.
pub fn room(street: Street, wall: Side) -> Int {
  length_to_fill(street, wall) - street.left_of(street.houses.size)
}

pub fn spare_houses(street: Street) -> Int { most_houses - street.houses.size }

pub fn refusal(street: Street, wall: Side) -> Refusal? {
  claim (result is none) == could_fill(street, wall, 400, 3000)

  left_over = room(street, wall)
  if least_width <= left_over <= spare_houses(street) * most_width {
    prove covers(left_over.ceil_div(most_width), left_over, 400, 3000)
    return none
  }

  if fit(street, wall) is not :short(_) { return :long_enough }
  if street.is_full() { return :no_more_houses }
  if left_over < least_width { :too_little_room } else { :too_much_room }
}

// Whether houses of these widths could make up the street's length, without alleys of their own.
spec fn could_fill(street: Street, wall: Side, least: Int, most: Int) -> Bool {
  start = street.length() + street.houses[street.houses.size - 1].alley
  any count in 1..=20 - street.houses.size {
    covers(count, length_to_fill(street, wall) - start, least, most)
  }
}

spec fn covers(count: Int, length: Int, least: Int, most: Int) -> Bool {
  count * least <= length <= count * most
}

pub fn fill(street: Street, wall: Side, luck: Luck) -> Street {
  require refusal(street, wall) is none

  // The street fits the wall, and nothing that was there has changed, not even the printed scale.
  claim fit(result, wall) == :fits and result.length() == length_to_fill(street, wall)
  claim result == Street { ..street, houses: result.houses }
  claim result.houses[..street.houses.size] == street.houses
  claim result.frame().height() == street.frame().height()
  claim every at in street.houses.size..result.houses.size {
    result.houses[at].paint != result.houses[at - 1].paint
  }

  claim if could_fill(street, wall, 650, 1400) {
    every house in result.houses[street.houses.size..] { 650 <= house.width <= 1400 }
  }

  (mine, plan) =
    (street.houses.size, lots(room(street, wall), spare_houses(street), luck.about("lots")))
  var filled = copy street
  for at, lot in plan {
    invariant filled.houses.size == mine + at and filled.houses[..mine] == street.houses
    invariant filled.left_of(mine + at)
      == street.left_of(mine) + plan[..at].sum(it => it.width + it.alley)
    invariant every new in mine..mine + at {
      filled.houses[new].width == plan[new - mine].width
        and filled.houses[new].alley == plan[new - mine].alley
        and filled.houses[new].height <= street.headroom()
        and filled.houses[new].paint != filled.houses[new - 1].paint
    }

    last = filled.houses.size - 1
    house = House.invent(0, luck.at(at), tallest: street.headroom()).beside(filled.houses[last])
    _ = filled.add_after(last, House { ..house, width: lot.width, alley: lot.alley })
  }

  // The scale is as it was, so the wall still calls for the same length.
  prove filled.frame().height() == street.frame().height()
  prove length_to_fill(filled, wall) == length_to_fill(street, wall)
  filled
}

// The ground for one house, and the alley on its right.
data Lot { width: Width, alley: Alley }

fn lots(length: Int, most_lots: Int, luck: Luck) -> List<Lot> {
  require least_width <= length <= most_lots * most_width
  claim 1 <= result.size <= most_lots and result[result.size - 1].alley == 0
  claim result.sum(lot => lot.width + lot.alley) == length
  claim if 650 <= length <= most_lots * 1400 {
    every lot in result { 650 <= lot.width <= 1400 }
  }

  is_ordinary = least_ordinary <= length <= most_lots * most_ordinary
  (least, most) = if is_ordinary {
    (least_ordinary, most_ordinary)
  } else {
    (least_width, most_width)
  }

  count = max(length / usual_pitch, length.ceil_div(most_ordinary)).clamp(1, most_lots)

  // Alleys get at most half of what the houses can spare, which leaves their widths room to vary.
  gaps = alleys(count, (length - count * least) / 2, luck.about("alleys"))
  widths = share(length - gaps.sum(), count, least, most, luck.about("widths"))
  List.filled_by(count, at => Lot { width: widths[at], alley: gaps[at] })
}

// One of the first three houses has an alley, and then every second to fourth, but never the last.
fn alleys(count: Size, budget: Int, luck: Luck) -> List<Alley> {
  require count >= 1 and budget >= 0
  claim result.size == count and result[count - 1] == 0 and 0 <= result.sum() <= budget

  var gaps = List<Alley>(), next = luck.between(0, (count - 2).clamp(0, 2))
  for at in 0..count - 1 {
    gap = 10 * luck.at(at).between(25, 45)
    is_due = at == next and gaps.sum() + gap <= budget
    gaps.push(if is_due { gap } else { 0 })
    if at == next { next += luck.at(at).about("next").between(2, 4) }
  }

  gaps.push(0)
  gaps
}

// Each width strays from the average of what's left, as far either way as the nearer limit allows.
fn share(total: Int, count: Size, least: Width, most: Width, luck: Luck) -> List<Width> {
  require count * least <= total <= count * most
  claim result.size == count and result.sum() == total
  claim every width in result { least <= width <= most }

  var widths = List<Width>(), rest = total
  for at in 0..count {
    invariant widths.size == at and widths.sum() + rest == total
    invariant (count - at) * least <= rest <= (count - at) * most

    others = count - at - 1
    (low, high) = (max(least, rest - others * most), min(most, rest - others * least))
    average = rest / (others + 1)
    reach = min(average - low, high - average)
    width = average + luck.at(at).between(-reach, reach)
    widths.push(width)
    rest -= width
  }

  widths
}
