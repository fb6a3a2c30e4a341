// Writes the street as an SVG file, with a named group for each layer and each figure. It keeps to
// plain attributes and rgb() colors, which drawing programs have always read.
import markup
import ../rules/scene { Scene }
import ../rules/street { Light }
import ./color { Color }
import ./figure { Figure, Lettering, Mark, sign_font }
import ./layers { Layer }
import ./lighting { Sky }

// `width` and `height` are SVG lengths, such as "60cm".
pub fn write(scene: Scene, width: Str, height: Str) -> Text {
  (frame, sky) = (scene.street.frame(), Sky.of(scene.street.light))
  groups = layers.of(scene).map(each => layer_group(each, scene.street.light))
  svg: Html = """
    <svg xmlns="http://www.w3.org/2000/svg" width="{width}" height="{height}" viewBox="{frame.left} {-frame.top} {frame.width()} {frame.height()}">
    <linearGradient id="sky" x2="0" y2="1">
    <stop offset="0.4" stop-color="{paint(sky.horizon)}"/><stop offset="1" stop-color="{paint(sky.top)}"/>
    </linearGradient>
    <clipPath id="frame"><rect x="{frame.left}" y="{frame.bottom}" width="{frame.width()}" height="{frame.height()}"/></clipPath>
    <g transform="scale(1 -1)" clip-path="url(#frame)" stroke-linecap="round" stroke-linejoin="round">
    <rect x="{frame.left}" width="{frame.width()}" height="{frame.top}" fill="url(#sky)"/>
    {groups}
    </g>
    </svg>
    """

  svg.xml()
}

fn paint(color: Color?) -> Text {
  if color is some(it) { "rgb({it.red},{it.green},{it.blue})" } else { "none" }
}

fn layer_group(layer: Layer, light: Light) -> Html {
  var parts = List<Html>()
  for placed in layer.parts {
    figures = placed.part.figures(light).map(group)
    parts.push("<g transform=\"translate({placed.x})\">{figures}</g>\n")
  }

  "<g id=\"{layer.name}\">\n{parts}</g>\n"
}

fn group(figure: Figure) -> Html {
  var shapes = figure.marks.map(path)
  if figure.lettering is some(lettering) { shapes.push(text(lettering)) }
  "<g class=\"{figure.name}\" transform=\"translate({figure.x} {figure.y})\">{shapes}</g>"
}

fn path(mark: Mark) -> Html {
  """
    <path d="{mark.path}" fill="{paint(mark.fill)}" stroke="{paint(mark.stroke)}" stroke-width="{mark.stroke_width}" opacity="{mark.opacity}"/>
    """
}

fn text(lettering: Lettering) -> Html {
  """
    <text transform="translate({lettering.x} {lettering.baseline()}) scale(1 -1)" font-family="{sign_font}" font-size="{lettering.size}" font-weight="bold" text-anchor="middle" fill="{paint(lettering.color)}">{lettering.text}</text>
    """
}
