// Writes the street as an SVG file, with a named group for each layer and each figure. It keeps to
// plain attributes and rgb() colors, which drawing programs have always read.
import markup
import ../rules/geometry { Box }
import ../rules/panels { Panel }
import ../rules/paper { Paper }
import ../rules/scene { Scene }
import ../rules/street { Light }
import ./bleed
import ./color { Color }
import ./figure { Figure, Lettering, Mark, sign_font }
import ./layers { Layer }
import ./lighting { Sky }

// The whole banner, with its bleed.
pub fn write(scene: Scene, paper: Paper) -> Text {
  if paper.bleed > 0 {
    return write_panel(scene, paper, Panel { left: -paper.bleed, right: paper.width + paper.bleed })
  }

  frame = paper.frame
  view_box = "{frame.left} {-frame.top} {frame.width()} {frame.height()}"
  document(scene, paper, paper.width, view_box, frame)
}

// The same drawing at the same scale, seen through another window.
pub fn write_panel(scene: Scene, paper: Paper, panel: Panel) -> Text {
  (frame, left, right) = (paper.frame, paper.x_at(panel.left), paper.x_at(panel.right))
  height = paper.extent(paper.file_height())
  top = (F64(frame.bottom + frame.top) + height) / 2.0
  view_box = [left, -top, right - left, height].map(it => it.to_fixed(4)).join(" ")

  // A drawing program would show the rest of the street beside the page, if it weren't clipped.
  painted = paper.painted()
  clip = Box {
    ..painted,
    left: left.floor().to_int_clamped(painted.left, painted.right),
    right: right.ceil().to_int_clamped(painted.left, painted.right),
  }

  document(scene, paper, panel.width(), view_box, clip)
}

// `width` is in millimeters.
fn document(scene: Scene, paper: Paper, width: Int, view_box: Str, clip: Box) -> Text {
  (frame, painted, light) = (paper.frame, paper.painted(), scene.street.light)
  sky = Sky.of(light)
  var groups = layers.of(scene).map(each => layer_group(each, light))
  var height = "{paper.height / 10}"
  if paper.bleed > 0 {
    height = centimeters(paper.file_height())
    groups.insert(0, layer_group(bleed.behind(frame, painted), light))
    groups.push(clip_path("beyond", Box { ..painted, left: frame.right }))
    beyond = layer_group(bleed.beyond(frame, painted), light)
    groups.push("<g clip-path=\"url(#beyond)\">{beyond}</g>\n")
  }

  // The sky's colors end at the frame's top, however far it's painted above that.
  sky_end = F64(frame.top) / F64(painted.top)
  svg: Html = """
    <svg xmlns="http://www.w3.org/2000/svg" width="{centimeters(width)}cm" height="{height}cm" viewBox="{view_box}">
    <linearGradient id="sky" x2="0" y2="{sky_end}">
    <stop offset="0.4" stop-color="{paint(sky.horizon)}"/><stop offset="1" stop-color="{paint(sky.top)}"/>
    </linearGradient>
    {clip_path("frame", clip)}
    <g transform="scale(1 -1)" clip-path="url(#frame)" stroke-linecap="round" stroke-linejoin="round">
    <rect x="{painted.left}" width="{painted.width()}" height="{painted.top}" fill="url(#sky)"/>
    {groups}
    </g>
    </svg>
    """

  svg.xml()
}

fn centimeters(millimeters: Int) -> Text { "{millimeters / 10}.{millimeters % 10}" }

fn clip_path(id: Literal, box: Box) -> Html {
  """
    <clipPath id="{id}"><rect x="{box.left}" y="{box.bottom}" width="{box.width()}" height="{box.height()}"/></clipPath>
    """
}

fn paint(color: Color?) -> Text {
  if color is some(it) { "rgb({it.red},{it.green},{it.blue})" } else { "none" }
}

fn layer_group(layer: Layer, light: Light) -> Html {
  var parts = List<Html>()
  for placed in layer.parts {
    figures = placed.part.figures(light).map(group)
    parts.push("<g transform=\"translate({placed.x})\">{figures}</g>\n")
  }

  "<g id=\"{layer.name}\">\n{parts}</g>\n"
}

fn group(figure: Figure) -> Html {
  var shapes = figure.marks.map(path)
  if figure.lettering is some(lettering) { shapes.push(text(lettering)) }
  "<g class=\"{figure.name}\" transform=\"translate({figure.x} {figure.y})\">{shapes}</g>"
}

fn path(mark: Mark) -> Html {
  """
    <path d="{mark.path}" fill="{paint(mark.fill)}" stroke="{paint(mark.stroke)}" stroke-width="{mark.stroke_width}" opacity="{mark.opacity}"/>
    """
}

fn text(lettering: Lettering) -> Html {
  """
    <text transform="translate({lettering.x} {lettering.baseline()}) scale(1 -1)" font-family="{sign_font}" font-size="{lettering.size}" font-weight="bold" text-anchor="middle" fill="{paint(lettering.color)}">{lettering.text}</text>
    """
}
