// What Export would print with the sizes as they're typed, and which of those have to be valid for
// each thing that it offers.
import ../art/subjects
import ../art/svg_file
import ../rules/panels { Panel, divide }
import ../rules/paper { Paper }
import ./editor
import ./size_fields { is_valid }

pub live paper = Paper(size_fields.street)
live sightings = subjects.find(editor.scene)

// This is empty if no widest panel is given, and none if there would be too many.
pub live panels: List<Panel>? = if size_fields.street.sizes.widest_panel is some(widest) {
  divide(@paper.width, widest, subjects.printed(@sightings, @paper), @paper.bleed)
} else {
  []
}

pub live has_height = is_valid(:height)
pub live has_wall = @has_height and is_valid(:wall) and size_fields.street.sizes.wall is not none
pub live can_download_banner = @has_height and is_valid(:bleed)
pub live can_download_panels = @can_download_banner and is_valid(:widest_panel)

pub fn download_banner() {
  download("street-of-balconies.svg", svg_file.write(editor.scene, @paper))
}

pub fn download_panel(panel: Panel, number: Int, count: Int) {
  svg = svg_file.write_panel(editor.scene, @paper, panel)
  download("street-of-balconies-{number}-of-{count}.svg", svg)
}

fn download(name: Str, svg: Str) { Files.download(Files.from_bytes(name, "image/svg+xml", svg)) }
