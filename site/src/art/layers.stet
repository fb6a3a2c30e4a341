// The order in which the street is drawn. The page and the exported file both go by this.
import ../rules/airspace { Basket, Fixture, Line }
import ../rules/facade { Facade }
import ../rules/house { House }
import ../rules/households { Household }
import ../rules/plots { Plot }
import ../rules/residents { Resident }
import ../rules/scene { Scene }
import ../rules/street { Light }
import ./backdrop
import ./baskets
import ./figure { Figure }
import ./fixtures
import ./houses
import ./lighting
import ./people
import ./washing

// A part holds all that its figures depend on, so the page only draws it again if it has changed.
pub type Part =
  | tile(index: Int, top: Int, bottom: Int)
  | road(index: Int, top: Int, bottom: Int)
  | alley(width: Int)
  | tree
  | house(House, Facade, List<Household>, age: Int)
  | resident(Resident)
  | fixture(Fixture, age: Int)
  | line(Line)
  | basket(Basket)

// A part is measured from its own `x`, so one that only slides along the street keeps its figures.
// No two in a layer have the same `id`.
pub data Placed { part: Part, x: Int = 0, key id: Int = 0 }

pub data Layer { key name: Literal, parts: List<Placed> }

spec fn Placed.is_scenery(self) -> Bool { @part is :tile(_, _, _) | :alley(_) | :tree }

// Each of these says that a part, once it's slid to its `x`, is just what the scene has.

spec fn Placed.is_house(self, plot: Plot) -> Bool {
  @part is :house(house, facade, households, _)
    and house == plot.house
    and facade == plot.facade
    and households == plot.households
    and @x == plot.left
}

spec fn Placed.is_resident(self, resident: Resident) -> Bool {
  @part is :resident(drawn)
    and resident == Resident { ..drawn, feet: resident.feet, hand: resident.hand }
    and resident.feet.is_moved(drawn.feet, @x)
    and resident.hand.is_moved(drawn.hand, @x)
}

spec fn Placed.is_fixture(self, fixture: Fixture) -> Bool {
  @part is :fixture(drawn, _)
    and fixture.thing == drawn.thing
    and fixture.box.is_moved(drawn.box, @x)
}

spec fn Placed.is_line(self, line: Line) -> Bool {
  @part is :line(drawn)
    and line == Line { ..drawn, from: line.from, to: line.to }
    and line.from.is_moved(drawn.from, @x)
    and line.to.is_moved(drawn.to, @x)
}

spec fn Placed.is_basket(self, basket: Basket) -> Bool {
  @part is :basket(drawn)
    and basket == Basket { ..drawn, hand: basket.hand, hook: basket.hook }
    and basket.hand.is_moved(drawn.hand, @x)
    and basket.hook.is_moved(drawn.hook, @x)
}

spec fn Layer.shows<T>(self, items: [T], is_shown: fn(Placed, T) -> Bool) -> Bool {
  @parts.size == items.size and every at, item in items { is_shown(@parts[at], item) }
}

// From the back to the front.
pub fn of(scene: Scene) -> List<Layer> {
  // All that's in the scene is handed to the artwork once, in its own place, and only scenery is
  // added.
  claim result.size == 7
  claim every placed in result[0].parts { placed.is_scenery() }
  claim result[1].shows(scene.plots, (placed, plot) => placed.is_house(plot))
  claim result[2].shows(scene.air.residents, (placed, person) => placed.is_resident(person))
  claim result[3].shows(scene.air.fixtures, (placed, fixture) => placed.is_fixture(fixture))
  claim result[4].shows(scene.air.props, (placed, prop) => placed.is_fixture(prop))
  claim result[5].shows(scene.air.lines, (placed, line) => placed.is_line(line))
  claim result[6].shows(scene.air.baskets, (placed, basket) => placed.is_basket(basket))

  (air, age) = (scene.air, scene.street.age)
  [
    layer("backdrop", scenery(scene), []),
    layer("houses", scene.plots.map(each => place_house(each, age)), scene.plots),
    layer("residents", air.residents.map(place_resident), scene.plots),
    layer("fixtures", air.fixtures.map(each => place_fixture(each, age)), scene.plots),
    layer("props", air.props.map(each => place_fixture(each, age)), scene.plots),
    layer("lines", air.lines.map(place_line), scene.plots),
    layer("baskets", air.baskets.map(place_basket), scene.plots),
  ]
}

// Parts are numbered house by house, so that a new one doesn't renumber the rest of the street.
fn layer(name: Literal, take parts: List<Placed>, plots: [Plot]) -> Layer {
  claim result.shows(
    old parts,
    (after, before) => after.part == before.part and after.x == before.x,
  )

  stretches = plots.size + 1
  var counts = List.filled(stretches, 0)
  for edit placed in parts {
    stretch = plots.count(plot => plot.left <= placed.x)
    placed.id = counts[stretch] * stretches + stretch
    counts[stretch] += 1
  }

  Layer { name, parts }
}

fn place_house(plot: Plot, age: Int) -> Placed {
  Placed { part: :house(plot.house, plot.facade, plot.households, age), x: plot.left }
}

fn place_fixture(fixture: Fixture, age: Int) -> Placed {
  x = fixture.box.left
  Placed { part: :fixture(Fixture { ..fixture, box: fixture.box.moved(-x) }, age), x }
}

fn place_resident(resident: Resident) -> Placed {
  x = resident.feet.x
  (feet, hand) = (resident.feet.moved(-x), resident.hand.moved(-x))
  Placed { part: :resident(Resident { ..resident, feet, hand }), x }
}

fn place_line(line: Line) -> Placed {
  x = line.from.x
  Placed { part: :line(Line { ..line, from: line.from.moved(-x), to: line.to.moved(-x) }), x }
}

fn place_basket(basket: Basket) -> Placed {
  x = basket.hook.x
  Placed {
    part: :basket(Basket { ..basket, hand: basket.hand.moved(-x), hook: basket.hook.moved(-x) }),
    x,
  }
}

fn scenery(scene: Scene) -> List<Placed> {
  claim every placed in result { placed.is_scenery() }

  frame = scene.street.frame()
  var parts = List<Placed>()
  (first, last) = backdrop.tiles_across(frame)
  for index in first..=last {
    parts.push(Placed { part: :tile(index, frame.top, frame.bottom) })
  }

  for at, plot in scene.plots {
    gap = scene.street.alley_after(at)
    if gap > 0 { parts.push(Placed { part: :alley(gap), x: plot.right() }) }
  }

  for x in [frame.left / 2, frame.right + frame.left / 2] { parts.push(Placed { part: :tree, x }) }
  parts
}

pub fn Part.figures(self, light: Light) -> List<Figure> {
  var distant = List<Figure>()
  if self is :tile(index, top, _) {
    distant = [backdrop.sky(index, top, light), backdrop.town(index, light)]
  }

  var near: List<Figure> = match self {
    :tile(index, _, bottom) => [backdrop.pavement(index, bottom)]
    :road(index, top, bottom) => [backdrop.road(index, top, bottom)]
    :alley(width) => [backdrop.alley(width)]
    :tree => [backdrop.tree()]
    :house(house, facade, households, age) => houses.draw(house, facade, households, age)
    :resident(resident) => [people.resident(resident)]
    :fixture(fixture, age) => fixtures.draw(fixture, age)
    :line(line) => [washing.line(line)]
    :basket(basket) => [baskets.rope(basket), baskets.basket(basket)]
  }

  for edit figure in near { lighting.shine_on(edit figure, light) }
  distant + near
}
