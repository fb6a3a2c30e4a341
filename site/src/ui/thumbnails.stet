// Small pictures for the dock, which are drawn by the same rules and artwork as the street.
import ../art/color { glass, iron }
import ../art/figure { Figure }
import ../art/lighting { Sky }
import ../art/palette { Palette }
import ../art/paths { boxes, rect }
import ../art/picture { Drawing }
import ../rules/facade { Facade }
import ../rules/geometry { Box }
import ../rules/house { House, Paint }
import ../rules/luck { Luck }
import ../rules/street { Light }

// Shows what's inside `box`, with as much around it as it takes to fill the thumbnail.
pub view Thumbnail(figures: [Figure], box: Box) {
  <svg viewBox="{box.left} {-box.top} {box.width()} {box.height()}" aria-hidden="true">
    <g transform="scale(1 -1)" stroke-linecap="round" stroke-linejoin="round">
      for at, figure in figures key at { <Drawing figure={figure}/> }
    </g>
  </svg>
}

// A house that's a good size for showing how a rule works.
pub fn model_house(paint: Paint) -> House {
  House { id: 0, luck: Luck { seed: 5 }, width: 1330, height: 1460, balconies: :nowhere, paint }
}

// A house with nothing but its wall, its openings and its balconies.
pub view Diagram(house: House, shows_ground: Bool = true) {
  facade = Facade(house)
  box = Box {
    left: 0,
    bottom: if shows_ground { 0 } else { facade.floors.ground - 80 },
    right: house.width,
    top: house.height,
  }

  <Thumbnail figures={[diagram(house, facade)]} box={box}/>
}

fn diagram(house: House, facade: Facade) -> Figure {
  var art = Figure("diagram", 0, 0)
  art.wash(rect(0, 0, house.width, house.height), Palette.of(house.paint).wall)
  art.shadow(rect(0, 0, house.width, facade.floors.ground - 80))
  art.wash(boxes(facade.cells.map(cell => cell.frame)), glass.lighter(15))
  art.wash(boxes(facade.cells.filter_map(cell => cell.balcony)), iron)
  art
}

pub view SkySwatch(light: Light) {
  <Thumbnail figures={[skyline(light)]} box={Box { left: 5, bottom: 0, right: 55, top: 36 }}/>
}

fn skyline(light: Light) -> Figure {
  sky = Sky.of(light)
  var art = Figure("swatch", 0, 0)
  art.wash(rect(0, 0, 60, 40), sky.top)
  art.wash(rect(0, 0, 60, 18), sky.horizon)
  art.wash(
    "M0 0H60V12H50V20H38V9H28V24l-7 6l-7 -6V14H0z",
    lighting.tint(Palette.of(:coral).wall, light),
  )
  art
}
