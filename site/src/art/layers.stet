// The order in which the street is drawn. The page and the exported file both go by this.
import ../rules/airspace { Basket, Fixture, Line }
import ../rules/facade { Facade }
import ../rules/house { House }
import ../rules/households { Household }
import ../rules/residents { Resident }
import ../rules/scene { Scene }
import ../rules/street { Light }
import ./backdrop { tile_width }
import ./baskets
import ./figure { Figure }
import ./fixtures
import ./houses
import ./lighting
import ./people
import ./washing

// A part holds all that its figures depend on, so the page only draws it again if it has changed.
pub type Part =
  | tile(index: Int, top: Int, bottom: Int)
  | alley(width: Int)
  | tree
  | house(House, Facade, List<Household>, age: Int)
  | resident(Resident)
  | fixture(Fixture, age: Int)
  | line(Line)
  | basket(Basket)

// A part that only slides along the street keeps its figures, and just gets a new `x`.
pub data Placed { part: Part, x: Int = 0 }

pub data Layer { key name: Literal, parts: List<Placed> }

// From the back to the front.
pub fn of(scene: Scene) -> List<Layer> {
  (air, age) = (scene.air, scene.street.age)
  [
    Layer { name: "backdrop", parts: scenery(scene) },
    Layer {
      name: "houses",
      parts: scene.plots.map(plot => Placed {
        part: :house(plot.house, plot.facade, plot.households, age),
        x: plot.left,
      }),
    },
    Layer {
      name: "residents",
      parts: scene.residents.map(each => Placed { part: :resident(each) }),
    },
    Layer { name: "fixtures", parts: air.fixtures.map(each => place(each, age)) },
    Layer { name: "props", parts: air.props.map(each => place(each, age)) },
    Layer { name: "lines", parts: air.lines.map(each => Placed { part: :line(each) }) },
    Layer { name: "baskets", parts: air.baskets.map(each => Placed { part: :basket(each) }) },
  ]
}

fn place(fixture: Fixture, age: Int) -> Placed {
  x = fixture.box.left
  Placed { part: :fixture(Fixture { ..fixture, box: fixture.box.moved(-x) }, age), x }
}

fn scenery(scene: Scene) -> List<Placed> {
  frame = scene.street.frame()
  var parts = List<Placed>()
  for index in -1..=frame.right / tile_width {
    parts.push(Placed { part: :tile(index, frame.top, frame.bottom) })
  }

  for at, plot in scene.plots {
    gap = scene.street.alley_after(at)
    if gap > 0 { parts.push(Placed { part: :alley(gap), x: plot.right() }) }
  }

  for x in [frame.left / 2, frame.right + frame.left / 2] { parts.push(Placed { part: :tree, x }) }
  parts
}

pub fn Part.figures(self, light: Light) -> List<Figure> {
  var distant = List<Figure>()
  if self is :tile(index, top, _) {
    distant = [backdrop.sky(index, top, light), backdrop.town(index, light)]
  }

  var near: List<Figure> = match self {
    :tile(index, _, bottom) => [backdrop.pavement(index, bottom)]
    :alley(width) => [backdrop.alley(width)]
    :tree => [backdrop.tree()]
    :house(house, facade, households, age) => houses.draw(house, facade, households, age)
    :resident(resident) => [people.resident(resident)]
    :fixture(fixture, age) => fixtures.draw(fixture, age)
    :line(line) => [washing.line(line)]
    :basket(basket) => [baskets.rope(basket), baskets.basket(basket)]
  }

  for edit figure in near { lighting.shine_on(edit figure, light) }
  distant + near
}
