// The whole street as one SVG, in layers from the back to the front. These views have no state, so
// the same ones draw the page and write the exported file.
import ../rules/airspace { Basket, Fixture, Line }
import ../rules/facade { Facade }
import ../rules/house { House }
import ../rules/households { Household }
import ../rules/residents { Resident }
import ../rules/scene { Scene }
import ./baskets
import ./drawing { Drawing }
import ./fixtures
import ./houses
import ./people
import ./washing

pub view Picture(scene: Scene) {
  <svg
    xmlns="http://www.w3.org/2000/svg"
    viewBox="0 -2500 {scene.street.length()} 2500"
    role="img"
    aria-label="The street"
  >
    <g transform="scale(1 -1)" stroke-linecap="round" stroke-linejoin="round">
      for plot in scene.plots key plot.house.id {
        <g class="house" transform="translate({plot.left})">
          <HouseArt house={plot.house} facade={plot.facade} households={plot.households}/>
        </g>
      }
      <g class="residents">
        for at, resident in scene.residents key at { <ResidentArt resident={resident}/> }
      </g>
      <g class="fixtures">
        for at, fixture in scene.air.fixtures + scene.air.props key at {
          <FixtureArt fixture={fixture}/>
        }
      </g>
      <g class="lines">
        for at, line in scene.air.lines key at { <LineArt line={line}/> }
      </g>
      <g class="baskets">
        for at, basket in scene.air.baskets key at { <BasketArt basket={basket}/> }
      </g>
    </g>
  </svg>
}

view HouseArt(house: House, facade: Facade, households: [Household]) {
  for at, figure in houses.draw(house, facade, households) key at { <Drawing figure={figure}/> }
}

view FixtureArt(fixture: Fixture) { <Drawing figure={fixtures.draw(fixture)}/> }

view LineArt(line: Line) { <Drawing figure={washing.line(line)}/> }

view ResidentArt(resident: Resident) { <Drawing figure={people.resident(resident)}/> }

view BasketArt(basket: Basket) {
  <Drawing figure={baskets.rope(basket)}/>
  <Drawing figure={baskets.basket(basket)}/>
}
