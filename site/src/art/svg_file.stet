// Writes the street as an SVG file, with a named group for each layer and each figure. It keeps to
// plain attributes and rgb() colors, which drawing programs have always read.
import markup
import ../rules/geometry { Box }
import ../rules/panels { Panel }
import ../rules/paper { Paper }
import ../rules/scene { Scene }
import ../rules/street { Light }
import ./color { Color }
import ./figure { Figure, Lettering, Mark, sign_font }
import ./layers { Layer }
import ./lighting { Sky }

// The whole banner.
pub fn write(scene: Scene, paper: Paper) -> Text {
  frame = paper.frame
  view_box = "{frame.left} {-frame.top} {frame.width()} {frame.height()}"
  document(scene, paper.width, paper.height, view_box, frame)
}

// The same drawing at the same scale, seen through a narrower window.
pub fn write_panel(scene: Scene, paper: Paper, panel: Panel) -> Text {
  (frame, left, right) = (paper.frame, paper.x_at(panel.left), paper.x_at(panel.right))
  height = paper.extent(paper.height)
  top = (F64(frame.bottom + frame.top) + height) / 2.0
  view_box = [left, -top, right - left, height].map(it => it.to_fixed(4)).join(" ")

  // A drawing program would show the rest of the street beside the page, if it weren't clipped.
  clip = Box {
    ..frame,
    left: left.floor().to_int_clamped(frame.left, frame.right),
    right: right.ceil().to_int_clamped(frame.left, frame.right),
  }

  document(scene, panel.width(), paper.height, view_box, clip)
}

// `width` and `height` are in millimeters, and the height is a whole number of centimeters.
fn document(scene: Scene, width: Int, height: Int, view_box: Str, clip: Box) -> Text {
  (frame, sky) = (scene.street.frame(), Sky.of(scene.street.light))
  groups = layers.of(scene).map(each => layer_group(each, scene.street.light))
  svg: Html = """
    <svg xmlns="http://www.w3.org/2000/svg" width="{width / 10}.{width % 10}cm" height="{height / 10}cm" viewBox="{view_box}">
    <linearGradient id="sky" x2="0" y2="1">
    <stop offset="0.4" stop-color="{paint(sky.horizon)}"/><stop offset="1" stop-color="{paint(sky.top)}"/>
    </linearGradient>
    <clipPath id="frame"><rect x="{clip.left}" y="{clip.bottom}" width="{clip.width()}" height="{clip.height()}"/></clipPath>
    <g transform="scale(1 -1)" clip-path="url(#frame)" stroke-linecap="round" stroke-linejoin="round">
    <rect x="{frame.left}" width="{frame.width()}" height="{frame.top}" fill="url(#sky)"/>
    {groups}
    </g>
    </svg>
    """

  svg.xml()
}

fn paint(color: Color?) -> Text {
  if color is some(it) { "rgb({it.red},{it.green},{it.blue})" } else { "none" }
}

fn layer_group(layer: Layer, light: Light) -> Html {
  var parts = List<Html>()
  for placed in layer.parts {
    figures = placed.part.figures(light).map(group)
    parts.push("<g transform=\"translate({placed.x})\">{figures}</g>\n")
  }

  "<g id=\"{layer.name}\">\n{parts}</g>\n"
}

fn group(figure: Figure) -> Html {
  var shapes = figure.marks.map(path)
  if figure.lettering is some(lettering) { shapes.push(text(lettering)) }
  "<g class=\"{figure.name}\" transform=\"translate({figure.x} {figure.y})\">{shapes}</g>"
}

fn path(mark: Mark) -> Html {
  """
    <path d="{mark.path}" fill="{paint(mark.fill)}" stroke="{paint(mark.stroke)}" stroke-width="{mark.stroke_width}" opacity="{mark.opacity}"/>
    """
}

fn text(lettering: Lettering) -> Html {
  """
    <text transform="translate({lettering.x} {lettering.baseline()}) scale(1 -1)" font-family="{sign_font}" font-size="{lettering.size}" font-weight="bold" text-anchor="middle" fill="{paint(lettering.color)}">{lettering.text}</text>
    """
}
