// Turns a figure into SVG.
import ../rules/street { Light }
import ./figure { Figure, Lettering, Mark }
import ./lighting

// At noon, colors are just as they were painted.
pub view Drawing(figure: Figure, light: Light = :noon) {
  <g class={figure.name} transform="translate({figure.x} {figure.y})">
    for at, mark in figure.marks key at { <Path mark={mark} light={light}/> }
    if figure.lettering is some(lettering) { <Letters lettering={lettering}/> }
  </g>
}

// Colors are written with rgb(), which every drawing program reads.
view Path(mark: Mark, light: Light) {
  (fill, stroke) =
    (lighting.fill_of(mark, light), mark.stroke.map(color => lighting.tint(color, light)))

  <path
    d={mark.path}
    fill={if fill is some(c) { "rgb({c.red},{c.green},{c.blue})" } else { "none" }}
    stroke={if stroke is some(c) { "rgb({c.red},{c.green},{c.blue})" } else { "none" }}
    stroke-width={mark.stroke.map(_ => mark.stroke_width)}
    opacity={if mark.opacity == 1.0 { none } else { some(mark.opacity) }}
  />
}

// The picture is flipped so that y goes up, and so text has to be flipped back.
view Letters(lettering: Lettering) {
  color = lettering.color

  <text
    transform="translate({lettering.x} {lettering.y - lettering.size / 3}) scale(1 -1)"
    font-family="Georgia, 'Times New Roman', serif"
    font-size={lettering.size}
    font-weight="bold"
    text-anchor="middle"
    fill="rgb({color.red},{color.green},{color.blue})"
  >
    {lettering.text}
  </text>
}
