// Draws the street on the page. svg_file.stet writes the same thing to a file.
import ../rules/scene { Scene }
import ../rules/street { Light }
import ./figure { Figure, Lettering, sign_font }
import ./layers { Part }
import ./lighting { Sky }

// `children` are drawn over it, in the street's centimeters.
pub view Picture(scene: Scene, children: view() = view() {}) {
  (frame, light) = (scene.street.frame(), scene.street.light)
  Sky { top, horizon, .. } = Sky.of(light)

  <svg
    viewBox="{frame.left} {-frame.top} {frame.width()} {frame.height()}"
    role="img"
    aria-label="A street of {scene.plots.size.with_noun("house", "houses")}"
  >
    <linearGradient id="sky" x2="0" y2="1">
      <stop offset="0.4" stop-color="rgb({horizon.red},{horizon.green},{horizon.blue})"/>
      <stop offset="1" stop-color="rgb({top.red},{top.green},{top.blue})"/>
    </linearGradient>
    <g transform="scale(1 -1)" stroke-linecap="round" stroke-linejoin="round">
      <rect x={frame.left} width={frame.width()} height={frame.top} fill="url(#sky)"/>
      for layer in layers.of(scene) {
        <g class={layer.name}>
          for placed in layer.parts {
            <g transform="translate({placed.x})"><PartArt part={placed.part} light={light}/></g>
          }
        </g>
      }
      children()
    </g>
  </svg>
}

view PartArt(part: Part, light: Light) {
  for at, figure in part.figures(light) key at { <Drawing figure={figure}/> }
}

pub view Drawing(figure: Figure) {
  <g class={figure.name} transform="translate({figure.x} {figure.y})">
    for at, mark in figure.marks key at {
      <path
        d={mark.path}
        fill={if mark.fill is some(c) { "rgb({c.red},{c.green},{c.blue})" } else { "none" }}
        stroke={if mark.stroke is some(c) { "rgb({c.red},{c.green},{c.blue})" } else { "none" }}
        stroke-width={mark.stroke_width}
        opacity={mark.opacity}
      />
    }
    if figure.lettering is some(lettering) { <Letters lettering={lettering}/> }
  </g>
}

// The picture is flipped so that y goes up, and so text has to be flipped back.
view Letters(lettering: Lettering) {
  color = lettering.color

  <text
    transform="translate({lettering.x} {lettering.baseline()}) scale(1 -1)"
    font-family={sign_font}
    font-size={lettering.size}
    font-weight="bold"
    text-anchor="middle"
    fill="rgb({color.red},{color.green},{color.blue})"
  >
    {lettering.text}
  </text>
}
