// Shows the whole banner, fits it to a wall, and saves it as one SVG file.
import icons { Icon }
import extra/zoomable { Zoomable }
import widgets/dialog { Dialog }
import ../art/picture { Picture }
import ../art/svg_file
import ../rules/banner { length_to_fill, printed_width }
import ../rules/street { Street }
import ./editor
import ./size_fields { SizeFields }
import ./words { centimeters }

fn download() {
  street = size_fields.street
  width = centimeters(printed_width(street, street.length()))
  svg = svg_file.write(editor.scene, "{width}cm", "{street.sizes.height}cm")
  Files.download(Files.from_bytes("street-of-balconies.svg", "image/svg+xml", svg))
}

// Why the houses can't be stretched to the wall, if they can't.
fn why_not_stretch(street: Street) -> Text? {
  length = length_to_fill(street, try street.sizes.wall)
  if length > street.longest() {
    reach = centimeters(printed_width(street, street.longest()))
    return "These houses only stretch to {reach} cm. Add some, or make the banner taller."
  }

  if length < street.shortest() {
    reach = centimeters(printed_width(street, street.shortest()))
    return "These houses only shrink to {reach} cm. Remove some, or make the banner lower."
  }

  none
}

fn stretch() {
  if not size_fields.finish() { return }
  wall = editor.street.sizes.wall else return
  editor.preview_length(length_to_fill(editor.street, wall))
  editor.settle()
}

pub view ExportDialog(on.close) {
  fn close() {
    size_fields.leave()
    on.close()
  }

  street = size_fields.street
  has_height = size_fields.is_valid(:height)
  has_wall = has_height and size_fields.is_valid(:wall) and street.sizes.wall is not none
  stretch_refusal = if has_wall { why_not_stretch(street) } else { none }

  <Dialog class="export light" aria-label="Export the banner" on.close={close()}>
    <h2>"Export the banner"</h2>
    <Zoomable label="The whole banner" most={16.0}>
      <Picture scene={editor.scene}/>
    </Zoomable>
    <SizeFields/>
    <p class="fit" role="status">{words.fit(street) else ""}</p>
    <div class="remedy">
      <button disabled={not has_wall or stretch_refusal is not none} on.click={stretch()}>
        "Stretch the street to fit"
      </button>
      <p class="muted" role="status">{stretch_refusal else ""}</p>
    </div>
    <footer>
      <p role="status">
        if has_height {
          "One continuous drawing, {centimeters(printed_width(street, street.length()))} cm wide and {street.sizes.height} cm high."
        }
      </p>
      <button on.click={close()}>"Close"</button>
      <button class="primary" disabled={not has_height} on.click={download()}>
        <Icon name={icons.download}/>"Download SVG"
      </button>
    </footer>
  </Dialog>
}
