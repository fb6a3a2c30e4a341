// The air in front of the houses. Everything that sticks out from a wall or stands on the sidewalk
// is drawn from these lists, and can only get into them where there's room for it.
import ./geometry { Box, Point }
import ./house { Apartment, Cornice, Paint, Railing, Trade }
import ./luck { Luck }
import ./residents { Resident }

// Half of the width that a basket needs.
pub const basket_reach = 20

// How far below a hand a railing may be, for a basket to be put over it.
const arm_over_railing = 30

// A pole's foot is this far below the hand that holds the rope. art/baskets.stet draws the pole and
// its pulley from these two.
pub const pole_drop = 30
pub const pulley_radius = 8

// The next three have to cover what's drawn, which art/picture.tests measures.

// Half of the thickness of a rope or a pole in art/baskets.stet, rounded up.
const rope_reach = 3

// A pulley's outline adds to its radius.
const pulley_reach = pulley_radius + 1

// The room under a line. In art/washing.stet the rope is drawn 5 cm below its ties, and a garment
// is up to 66 cm long. The rest is for its outline, and to spare.
const washing_drop = 76

pub data Address { house: Int, apartment: Apartment }

// What may stand on the sidewalk, and the room that it takes.
pub table Sight   | width: Int | height: Int {
  lamp            | 52         | 396
  walker          | 84         | 188
  gossips         | 156        | 188
  dog_walker      | 172        | 188
  helper_on_left  | 80         | 188
  helper_on_right | 80         | 188
  bicycle         | 172        | 108
  scooter         | 168        | 120
  coffee_table    | 160        | 98
}

pub type Thing =
  | balcony(Railing, Paint)
  | awning(Trade)
  | cornice(Cornice, Paint, Luck)
  | plants(Luck)
  | airing(Luck)
  | sight(Sight, Luck)

pub data Fixture { thing: Thing, box: Box }

// A rope between two ties, of which `from` is the left one. One that has no users carries flags.
pub data Line { from: Point, to: Point, luck: Luck, users: List<Address> }

pub fn Line.sag(self) -> Int { min((@to.x - @from.x) / 16, 45) }

// The space that the rope takes, with all that hangs from it.
pub fn Line.box(self) -> Box {
  Box {
    left: @from.x,
    bottom: min(@from.y, @to.y) - @sag() - washing_drop,
    right: @to.x,
    top: max(@from.y, @to.y),
  }
}

// The rope runs from the hand to the hook, and straight down from there. `height` is how far the
// basket still has to go.
pub data Basket { owner: Address, bay: Size, hand: Point, hook: Point, height: Int }

// The whole way from the top of the rope to the sidewalk, however far down the basket is.
pub fn Basket.shaft(self) -> Box {
  Box {
    left: @hook.x - basket_reach,
    bottom: 0,
    right: @hook.x + basket_reach,
    top: max(@hand.y, @hook.y),
  }
}

// A basket may be put over the railing that's just under its holder's hand, so long as none of it
// is past the end.
pub fn Basket.is_blocked_by(self, fixture: Fixture) -> Bool {
  // This is also a basket's excuse for staying indoors, so it mustn't be given too freely.
  claim if result { @shaft().overlaps(fixture.box) }
  claim if @hand.x == @hook.x and is_railing_at_hand(fixture, self) { not result }

  (shaft, box) = (@shaft(), fixture.box)
  is_put_over = fixture.thing is :balcony(_, _)
    and @hand.x == @hook.x
    and 0 <= @hand.y - box.top <= arm_over_railing
    and box.left <= shaft.left
    and shaft.right <= box.right
  shaft.overlaps(box) and not is_put_over
}

pub fn Basket.has_pulley(self) -> Bool { @hook.y > @hand.y }

// The space that the rope takes between the hand and the hook, with its pole and pulley if it has
// them.
pub fn Basket.tackle(self) -> Box {
  around_hook = if @has_pulley() { pulley_reach } else { rope_reach }
  Box {
    left: min(@hand.x - rope_reach, @hook.x - around_hook),
    bottom: if @has_pulley() { @hand.y - pole_drop - rope_reach } else { @hook.y },
    right: max(@hand.x + rope_reach, @hook.x + around_hook),
    top: max(@hand.y, @hook.y) + rope_reach,
  }
}

// One way to lower a basket, with where its owner would stand to hold the rope.
pub data Way { basket: Basket, holder: Resident }
  where holder.home == basket.owner and holder.hand == basket.hand

// `fixtures` are part of the houses, and are there from the start, as are the `residents` who are
// looking out. `props` are put out later.
pub type Airspace {
  pub readonly fixtures: List<Fixture>,
  pub readonly residents: List<Resident>,
  pub readonly props: List<Fixture> = [],
  pub readonly lines: List<Line> = [],
  pub readonly baskets: List<Basket> = [],
}
  // A basket is lowered only where nothing blocks its way to the sidewalk.
  claim every basket in @baskets {
    every fixture in @fixtures { not basket.is_blocked_by(fixture) }
  }
  claim every basket in @baskets { misses(basket.shaft(), @props) }
  claim every basket in @baskets {
    every line in @lines { not basket.shaft().overlaps(line.box()) }
  }
  claim every later in 0..@baskets.size {
    every earlier in 0..later {
      not @baskets[later].shaft().overlaps(@baskets[earlier].shaft())
    }
  }
  // That goes for other households' poles, pulleys, ropes and people, whichever came first.
  claim every basket in @baskets {
    every other in @baskets {
      other.owner == basket.owner or not basket.shaft().overlaps(other.tackle())
    }
  }
  claim every basket in @baskets {
    every resident in @residents {
      resident.home == basket.owner or not basket.shaft().overlaps(resident.box())
    }
  }
  // A balcony needs a door, so none is put out later.
  claim every prop in @props { prop.thing is not :balcony(_, _) }
  // A line has a clear route too.
  claim every line in @lines { misses(line.box(), @fixtures) and misses(line.box(), @props) }
  claim every later in 0..@lines.size {
    every earlier in 0..later { not @lines[later].box().overlaps(@lines[earlier].box()) }
  }

fn misses(box: Box, fixtures: [Fixture]) -> Bool {
  fixtures.all(each => not box.overlaps(each.box))
}

pub fn Airspace.new(take fixtures: List<Fixture>, take residents: List<Resident> = []) -> Airspace {
  Airspace { fixtures, residents }
}

fn Airspace.misses_ropes(self, box: Box) -> Bool {
  @lines.all(line => not box.overlaps(line.box()))
    and @baskets.all(basket => not box.overlaps(basket.shaft()))
}

pub fn Airspace.is_clear(self, box: Box) -> Bool {
  misses(box, @fixtures) and misses(box, @props) and @misses_ropes(box)
}

// A basket and its holder mustn't get in the way of a basket that's already down.
pub fn Way.blocks(self, other: Basket) -> Bool {
  shaft = other.shaft()
  (shaft.overlaps(@basket.tackle()) or shaft.overlaps(@holder.box()))
    and other.owner != @basket.owner
}

// Poles and people are only in the way of baskets, and not of their own household's.
pub fn Airspace.has_room_for(self, way: Way) -> Bool {
  (owner, shaft) = (way.basket.owner, way.basket.shaft())
  not @fixtures.any(each => way.basket.is_blocked_by(each))
    and misses(shaft, @props)
    and @misses_ropes(shaft)
    and @baskets.all(other => not shaft.overlaps(other.tackle()) or other.owner == owner)
    and @residents.all(resident => not shaft.overlaps(resident.box()) or resident.home == owner)
    and not @baskets.any(other => way.blocks(other))
}

// Each of these adds something and returns true, or else returns false and changes nothing.

// Whoever was looking out from the basket's home moves over to hold its rope.
pub fn Airspace.lower(edit self, way: Way) -> Bool {
  claim result == (old self).has_room_for(way)
  claim @baskets == if result { old @baskets + [way.basket] } else { old @baskets }
  claim @residents.size == (old @residents).size
  claim every at, before in old @residents {
    @residents[at] == if result and before.home == way.basket.owner { way.holder } else { before }
  }

  if not @has_room_for(way) { return false }
  @baskets.push(way.basket)
  for edit resident in @residents {
    if resident.home == way.holder.home { resident = way.holder }
  }

  true
}

pub fn Airspace.string(edit self, line: Line) -> Bool {
  claim result == (old self).is_clear(line.box())
  claim @lines == if result { old @lines + [line] } else { old @lines }

  if not @is_clear(line.box()) { return false }
  @lines.push(line)
  true
}

// A prop may be in front of a fixture, as when a sheet hangs over a railing.
pub fn Airspace.place(edit self, prop: Fixture) -> Bool {
  proved require prop.thing is not :balcony(_, _)

  if not @misses_ropes(prop.box) { return false }
  @props.push(prop)
  true
}

// This says what must never happen without using `shaft` or `overlaps`, in case either is wrong. No
// point that a basket passes, from the top of its rope down, is inside anything else. All that it
// may cross is the balcony that it's put over.
pub proof fn a_basket_never_hits_anything(air: Airspace, basket: Basket, x: Int, y: Int) {
  require air.baskets.has(basket)
  require basket.hook.x - 20 <= x <= basket.hook.x + 20
  require 0 <= y <= max(basket.hand.y, basket.hook.y)
  claim every fixture in air.fixtures {
    not is_inside(x, y, fixture.box) or is_railing_at_hand(fixture, basket)
  }

  claim every prop in air.props { not is_inside(x, y, prop.box) }
  claim every line in air.lines { not is_inside(x, y, line.box()) }

  // These don't rely on what `tackle` or a resident's `box` says, so long as it doesn't overflow.
  claim every other in air.baskets {
    if other.tackle() returns _ {
      other.owner == basket.owner or not is_between(x, y, other.hand, other.hook)
    }
  }

  claim every resident in air.residents {
    if resident.box() returns _ {
      resident.home == basket.owner or not is_on_body(x - resident.feet.x, y - resident.feet.y)
    }
  }
}

// Two baskets never knock together, since their ropes are a whole basket's width apart.
pub proof fn baskets_keep_their_distance(air: Airspace, earlier: Size, later: Size) {
  require earlier < later < air.baskets.size

  spec one = air.baskets[earlier]
  spec other = air.baskets[later]
  claim if one.shaft() returns _
      and other.shaft() returns _
      and one.hook.y > 0
      and other.hook.y > 0 {
    (one.hook.x - other.hook.x).abs() >= 40
  }
}

// The same for a line, without using its `box`. No point between its ties is inside anything that
// sticks out or stands on the sidewalk, from the higher tie to a garment's length below the lower.
pub proof fn washing_never_hangs_through_anything(air: Airspace, line: Line, x: Int, y: Int) {
  require air.lines.has(line)
  require line.from.x <= x <= line.to.x
  require min(line.from.y, line.to.y) - 70 <= y <= max(line.from.y, line.to.y)
  claim if line.box() returns _ {
    every each in air.fixtures + air.props { not is_inside(x, y, each.box) }
  }
}

// Its rail is just under the hand that holds the rope, and all of the basket is in front of it.
spec fn is_railing_at_hand(fixture: Fixture, basket: Basket) -> Bool {
  fixture.thing is :balcony(_, _)
    and 0 <= basket.hand.y - fixture.box.top <= 30
    and fixture.box.left <= basket.hand.x <= fixture.box.right
    and fixture.box.left + 20 <= basket.hook.x <= fixture.box.right - 20
}

spec fn is_between(x: Int, y: Int, one: Point, other: Point) -> Bool {
  min(one.x, other.x) <= x <= max(one.x, other.x) and min(one.y, other.y) < y <= max(one.y, other.y)
}

// From the waist to the top of the head, measured from the feet.
spec fn is_on_body(x: Int, y: Int) -> Bool { -25 <= x <= 25 and 90 <= y <= 180 }

spec fn is_inside(x: Int, y: Int, box: Box) -> Bool {
  box.left < x < box.right and box.bottom < y < box.top
}
