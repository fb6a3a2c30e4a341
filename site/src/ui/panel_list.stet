// The banner's panels in Export: their seams on the preview, and a list with their downloads.
import icons { Icon }
import ../art/subjects
import ../art/svg_file
import ../rules/panels { Panel, Subject, most_panels }
import ../rules/paper { Paper, centimeters }
import ./editor
import ./size_fields { Field }

live paper = Paper(size_fields.street)
live found = subjects.find(editor.scene)

// This is empty if no widest panel is given, and none if there would be too many.
live all: List<Panel>? = if size_fields.street.sizes.widest_panel is some(widest) {
  panels.divide(@paper.width, widest, subjects.printed(@found, @paper), @paper.bleed)
} else {
  []
}

fn download(panel: Panel, number: Int, count: Int) {
  svg = svg_file.write_panel(editor.scene, @paper, panel)
  name = "street-of-balconies-{number}-of-{count}.svg"
  Files.download(Files.from_bytes(name, "image/svg+xml", svg))
}

fn in_words(cuts: [Subject]) -> Text {
  labels = cuts.map(subject => subject.label)
  last = labels.size - 1
  if last == 0 { labels[0] } else { "{labels[..last].join(", ")} and {labels[last]}" }
}

expect in_words([Subject.dog]) == "a dog"

expect in_words([Subject.person, :basket, :lettering])
  == "a person, a basket and a sign's lettering"

// These go in the preview's picture. Their lines keep their width on the screen as it's zoomed.
pub view SeamMarks(zoom: F64) {
  list = @all else return
  frame = @paper.frame

  for at in 1..list.size key at {
    path = "M{@paper.x_at(list[at].left)} {frame.bottom}V{frame.top}"
    <g class="seam" class.cutting={not list[at - 1].cuts.is_empty()} stroke-width={2.0 / zoom}>
      <path d={path}/>
      <path d={path} stroke-dasharray={6.0 / zoom}/>
    </g>
  }
}

pub view PanelList() {
  can_download = [Field.height, :widest_panel, :bleed].all(field => size_fields.is_valid(field))

  match @all {
    none => <p class="danger" role="alert">
      "That would take more than {most_panels} panels. Allow wider ones, or make the banner lower."
    </p>
    some(list) if list.is_empty() => {}
    some(list) => <ol class="panel-list" aria-label="Panels">
      for at, panel in list key at {
        <li>
          <div>
            <b>"Panel {at + 1}: {centimeters(panel.width())} cm wide"</b>
            if list.get(at + 1) is some(next) {
              if panel.cuts.is_empty() {
                <small class="muted">"Its seam is at {next.left / 10} cm."</small>
              } else {
                <small class="danger">
                  "Its seam at {next.left / 10} cm cuts {in_words(panel.cuts)}."
                </small>
              }
            }
          </div>
          <button
            class="small"
            aria-label="Download panel {at + 1} of {list.size}"
            disabled={not can_download}
            on.click={download(panel, at + 1, list.size)}
          >
            <Icon name={icons.download}/>"Download"
          </button>
        </li>
      }
    </ol>
  }
}
