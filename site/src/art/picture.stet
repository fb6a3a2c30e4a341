// The whole street as one SVG, in layers from the back to the front. These views have no state, so
// the same ones draw the page and write the exported file. Each part has a small view of its own,
// so that the page only draws it again when it has changed.
import ../rules/airspace { Basket, Fixture, Line }
import ../rules/facade { Facade }
import ../rules/geometry { Box }
import ../rules/house { House }
import ../rules/households { Household }
import ../rules/residents { Resident }
import ../rules/scene { Scene }
import ../rules/street { Light }
import ./backdrop { tile_width }
import ./baskets
import ./drawing { Drawing }
import ./fixtures
import ./houses
import ./lighting { Sky }
import ./people
import ./washing

// `width` and `height` are SVG lengths, such as "60cm".
pub view Picture(scene: Scene, width: Str, height: Str) {
  (frame, light, air) = (scene.street.frame(), scene.street.light, scene.air)

  <svg
    xmlns="http://www.w3.org/2000/svg"
    width={width}
    height={height}
    viewBox="{frame.left} {-frame.top} {frame.width()} {frame.height()}"
    role="img"
    aria-label="A street of {scene.plots.size.with_noun("house", "houses")}"
  >
    <g transform="scale(1 -1)" stroke-linecap="round" stroke-linejoin="round">
      <Backdrop scene={scene} frame={frame}/>
      for plot in scene.plots key plot.house.id {
        <g class="house" transform="translate({plot.left})">
          <HouseArt
            house={plot.house}
            facade={plot.facade}
            households={plot.households}
            age={scene.street.age}
            light={light}
          />
        </g>
      }
      <g class="residents">
        for at, resident in scene.residents key at {
          <ResidentArt resident={resident} light={light}/>
        }
      </g>
      <g class="fixtures">
        for at, fixture in air.fixtures + air.props key at {
          <FixtureArt fixture={fixture} age={scene.street.age} light={light}/>
        }
      </g>
      <g class="lines">
        for at, line in air.lines key at { <LineArt line={line} light={light}/> }
      </g>
      <g class="baskets">
        for at, basket in air.baskets key at { <BasketArt basket={basket} light={light}/> }
      </g>
    </g>
  </svg>
}

view Backdrop(scene: Scene, frame: Box) {
  (street, light) = (scene.street, scene.street.light)
  Sky { top, horizon, .. } = Sky.of(light)

  <g class="backdrop">
    <linearGradient id="sky" x2="0" y2="1">
      <stop offset="0.4" stop-color="rgb({horizon.red},{horizon.green},{horizon.blue})"/>
      <stop offset="1" stop-color="rgb({top.red},{top.green},{top.blue})"/>
    </linearGradient>
    <rect x={frame.left} width={frame.width()} height={frame.top} fill="url(#sky)"/>
    for tile in -1..=frame.right / tile_width {
      <Tile tile={tile} top={frame.top} bottom={frame.bottom} light={light}/>
    }
    for at, plot in scene.plots key plot.house.id {
      gap = street.alley_after(at)
      if gap > 0 {
        <Drawing figure={backdrop.alley(plot.right(), gap)} light={light}/>
      }
    }
    <Drawing figure={backdrop.tree(frame.left / 2)} light={light}/>
    <Drawing figure={backdrop.tree(frame.right + frame.left / 2)} light={light}/>
  </g>
}

view Tile(tile: Int, top: Int, bottom: Int, light: Light) {
  <Drawing figure={backdrop.sky(tile, top, light)}/>
  <Drawing figure={backdrop.town(tile, light)}/>
  <Drawing figure={backdrop.pavement(tile, bottom)} light={light}/>
}

view HouseArt(house: House, facade: Facade, households: [Household], age: Int, light: Light) {
  for at, figure in houses.draw(house, facade, households, age) key at {
    <Drawing figure={figure} light={light}/>
  }
}

view FixtureArt(fixture: Fixture, age: Int, light: Light) {
  for at, figure in fixtures.draw(fixture, age) key at { <Drawing figure={figure} light={light}/> }
}

view LineArt(line: Line, light: Light) { <Drawing figure={washing.line(line)} light={light}/> }

view ResidentArt(resident: Resident, light: Light) {
  <Drawing figure={people.resident(resident)} light={light}/>
}

view BasketArt(basket: Basket, light: Light) {
  <Drawing figure={baskets.rope(basket)} light={light}/>
  <Drawing figure={baskets.basket(basket)} light={light}/>
}
