// Turns figures into SVG. These views have no state, so the same ones can write a file.
import ../rules/house { House }
import ../rules/street { Street }
import ./figure { Figure, Lettering }
import ./houses

pub view Picture(street: Street) {
  <svg
    xmlns="http://www.w3.org/2000/svg"
    viewBox="0 -2500 {street.length()} 2500"
    role="img"
    aria-label="The street"
  >
    <g transform="scale(1 -1)" stroke-linecap="round" stroke-linejoin="round">
      for at, house in street.houses {
        <g class="house" transform="translate({street.left_of(at)})">
          <HouseArt house={house} neighborliness={street.neighborliness}/>
        </g>
      }
    </g>
  </svg>
}

view HouseArt(house: House, neighborliness: Int) {
  <Figures figures={houses.draw(house, neighborliness)}/>
}

pub view Figures(figures: [Figure]) {
  for at, figure in figures key at {
    <g class={figure.name} transform="translate({figure.x} {figure.y})">
      for index, mark in figure.marks key index {
        <path
          d={mark.path}
          fill={if mark.fill is some(c) { "rgb({c.red},{c.green},{c.blue})" } else { "none" }}
          stroke={if mark.stroke is some(c) { "rgb({c.red},{c.green},{c.blue})" } else { "none" }}
          stroke-width={if mark.stroke is none { none } else { some(mark.stroke_width) }}
          opacity={if mark.opacity == 1.0 { none } else { some(mark.opacity) }}
        />
      }
      if figure.lettering is some(lettering) { <Letters lettering={lettering}/> }
    </g>
  }
}

// The picture is flipped so that y goes up, and so text has to be flipped back.
view Letters(lettering: Lettering) {
  color = lettering.color

  <text
    transform="translate({lettering.x} {lettering.y - lettering.size / 3}) scale(1 -1)"
    font-family="Georgia, 'Times New Roman', serif"
    font-size={lettering.size}
    font-weight="bold"
    text-anchor="middle"
    fill="rgb({color.red},{color.green},{color.blue})"
  >
    {lettering.text}
  </text>
}
