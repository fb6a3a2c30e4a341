// Writes the street as an SVG file, with a named group for each layer and each figure. It keeps to
// plain attributes and rgb() colors, which drawing programs have always read.
import markup
import ../rules/geometry { Box }
import ../rules/panels { Panel }
import ../rules/paper { Paper, centimeters }
import ../rules/scene { Scene }
import ../rules/street { Light }
import ./bleed
import ./color { Color }
import ./figure { Figure, Lettering, Mark, sign_font }
import ./layers { Layer }
import ./lighting { Sky }

// The whole banner, with its bleed.
pub fn write(scene: Scene, paper: Paper) -> Text { document(scene, paper, Cutout.whole(paper)) }

// The same drawing at the same scale, with only one panel's part of it in view.
pub fn write_panel(scene: Scene, paper: Paper, panel: Panel) -> Text {
  document(scene, paper, Cutout.between(paper, panel.left, panel.right))
}

// The part of the drawing that a file shows. `width` is the file's, in millimeters, and the other
// two are in the street's centimeters.
type Cutout { width: Int, view_box: Text, clip: Box }

// A file that holds just the picture gives its frame as the view box, in whole centimeters, and
// leaves SVG to center that on the paper. With a bleed, the file's edges have to be worked out.
fn Cutout.whole(paper: Paper) -> Cutout {
  if paper.bleed > 0 {
    return Cutout.between(paper, -paper.bleed, paper.width + paper.bleed)
  }

  frame = paper.frame
  view_box = "{frame.left} {-frame.top} {frame.width()} {frame.height()}"
  Cutout { width: paper.width, view_box, clip: frame }
}

// `from` and `to` are in millimeters from the banner's left edge. Those fall between the street's
// whole centimeters, so this view box needs decimals to keep the banner's scale.
fn Cutout.between(paper: Paper, from: Int, to: Int) -> Cutout {
  (frame, left, right) = (paper.frame, paper.x_at(from), paper.x_at(to))
  height = paper.extent(paper.file_height())
  top = (F64(frame.bottom + frame.top) + height) / 2.0
  view_box = [left, -top, right - left, height].map(it => it.to_fixed(4)).join(" ")

  // A drawing program would show the rest of the street beside the page, if it weren't clipped.
  painted = paper.painted()
  clip = Box {
    ..painted,
    left: left.floor().to_int_clamped(painted.left, painted.right),
    right: right.ceil().to_int_clamped(painted.left, painted.right),
  }

  Cutout { width: to - from, view_box, clip }
}

fn document(scene: Scene, paper: Paper, cutout: Cutout) -> Text {
  (painted, light) = (paper.painted(), scene.street.light)
  sky = Sky.of(light)
  groups = layers.of(scene).map(each => layer_group(each, light))
  (behind, beyond) = bleed_groups(paper, light)

  // The sky's colors end at the frame's top, however far it's painted above that.
  sky_end = F64(paper.frame.top) / F64(painted.top)
  svg: Html = """
    <svg xmlns="http://www.w3.org/2000/svg" width="{centimeters(cutout.width)}cm" height="{height_in_centimeters(paper)}cm" viewBox="{cutout.view_box}">
    <linearGradient id="sky" x2="0" y2="{sky_end}">
    <stop offset="0.4" stop-color="{paint(sky.horizon)}"/><stop offset="1" stop-color="{paint(sky.top)}"/>
    </linearGradient>
    {clip_path("frame", cutout.clip)}
    <g transform="scale(1 -1)" clip-path="url(#frame)" stroke-linecap="round" stroke-linejoin="round">
    <rect x="{painted.left}" width="{painted.width()}" height="{painted.top}" fill="url(#sky)"/>
    {behind}{groups}{beyond}
    </g>
    </svg>
    """

  svg.xml()
}

// A banner's height is entered in whole centimeters, and is written that way, as in "60". Its
// width and its bleed are in millimeters, so a size that has either gets a decimal, as in "66.0".
fn height_in_centimeters(paper: Paper) -> Text {
  if paper.bleed == 0 { "{paper.height / 10}" } else { centimeters(paper.file_height()) }
}

// The scenery in the bleed, which is drawn partly before the street's layers and partly after.
fn bleed_groups(paper: Paper, light: Light) -> (Html, Html) {
  if paper.bleed == 0 { return ("", "") }
  (frame, painted) = (paper.frame, paper.painted())
  behind = layer_group(bleed.behind(frame, painted), light)
  beyond = layer_group(bleed.beyond(frame, painted), light)
  clip = clip_path("beyond", Box { ..painted, left: frame.right })
  (behind, "{clip}<g clip-path=\"url(#beyond)\">{beyond}</g>\n")
}

fn clip_path(id: Literal, box: Box) -> Html {
  """
    <clipPath id="{id}"><rect x="{box.left}" y="{box.bottom}" width="{box.width()}" height="{box.height()}"/></clipPath>
    """
}

fn paint(color: Color?) -> Text {
  if color is some(it) { "rgb({it.red},{it.green},{it.blue})" } else { "none" }
}

fn layer_group(layer: Layer, light: Light) -> Html {
  var parts = List<Html>()
  for placed in layer.parts {
    figures = placed.part.figures(light).map(group)
    parts.push("<g transform=\"translate({placed.x})\">{figures}</g>\n")
  }

  "<g id=\"{layer.name}\">\n{parts}</g>\n"
}

fn group(figure: Figure) -> Html {
  var shapes = figure.marks.map(path)
  if figure.lettering is some(lettering) { shapes.push(text(lettering)) }
  "<g class=\"{figure.name}\" transform=\"translate({figure.x} {figure.y})\">{shapes}</g>"
}

fn path(mark: Mark) -> Html {
  """
    <path d="{mark.path}" fill="{paint(mark.fill)}" stroke="{paint(mark.stroke)}" stroke-width="{mark.stroke_width}" opacity="{mark.opacity}"/>
    """
}

fn text(lettering: Lettering) -> Html {
  """
    <text transform="translate({lettering.x} {lettering.baseline()}) scale(1 -1)" font-family="{sign_font}" font-size="{lettering.size}" font-weight="bold" text-anchor="middle" fill="{paint(lettering.color)}">{lettering.text}</text>
    """
}
