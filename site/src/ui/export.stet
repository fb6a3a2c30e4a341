// Shows the whole banner, fits it to a wall, and saves it as one SVG file.
import icons { Icon }
import extra/zoomable { Zoomable }
import widgets/dialog { Dialog }
import ../art/picture { Picture }
import ../art/svg_file
import ../rules/banner { Side, least_side, length_to_fill, most_side, printed_width }
import ../rules/street { Street }
import ./editor

var typed_height = "60"
var typed_width = ""

live height = parse_side(@typed_height)
live wall_width = parse_side(@typed_width)

fn parse_side(text: Str) -> Side? { Side.of(try text.trim().to_int()) }

fn centimeters(millimeters: Int) -> Text { "{millimeters / 10}.{millimeters % 10}" }

fn download() {
  side = @height else return
  width = centimeters(printed_width(editor.street, editor.street.length(), side))
  svg = svg_file.write(editor.scene, "{width}cm", "{side}cm")
  Files.download(Files.from_bytes("street-of-balconies.svg", "image/svg+xml", svg))
}

// Why the houses can't be stretched to this length, if they can't.
fn misfit(street: Street, length: Int, side: Side) -> Text? {
  if length > street.longest() {
    reach = centimeters(printed_width(street, street.longest(), side))
    return "These houses only stretch to {reach} cm. Add some, or make the banner taller."
  }

  if length < street.shortest() {
    reach = centimeters(printed_width(street, street.shortest(), side))
    return "These houses only shrink to {reach} cm. Remove some, or make the banner lower."
  }

  none
}

fn find_problem() -> Text? {
  bad_size = "Each size has to be a whole number from {least_side} to {most_side}."
  side = @height else return bad_size
  if @typed_width.is_blank() { return none }
  width = @wall_width else return bad_size
  misfit(editor.street, length_to_fill(editor.street, width, side), side)
}

live problem = find_problem()

fn fit() {
  (some(width), some(side)) = (@wall_width, @height) else return
  editor.preview_length(length_to_fill(editor.street, width, side))
  editor.settle()
}

pub view ExportDialog(on.close) {
  street = editor.street

  <Dialog class="export light" aria-label="Export the banner" on.close={on.close()}>
    <h2>"Export the banner"</h2>
    <Zoomable label="The whole banner" most={16.0}>
      <Picture scene={editor.scene}/>
    </Zoomable>
    <form class="sizes" on.submit={fit()}>
      <label>"Height in cm" <input inputmode="numeric" value={edit @typed_height}/></label>
      <label>
        "Your wall's width in cm"
        <input inputmode="numeric" placeholder="Optional" value={edit @typed_width}/>
      </label>
      <button disabled={@wall_width is none or @problem is not none}>
        "Stretch the street to fit"
      </button>
    </form>
    <p class="danger" role="alert">{@problem else ""}</p>
    <footer>
      <p role="status">
        if @height is some(side) {
          "One continuous drawing, {centimeters(printed_width(street, street.length(), side))} cm wide and {side} cm high."
        }
      </p>
      <button on.click={on.close()}>"Close"</button>
      <button class="primary" disabled={@height is none} on.click={download()}>
        <Icon name={icons.download}/>"Download SVG"
      </button>
    </footer>
  </Dialog>
}
