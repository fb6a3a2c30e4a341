// The banner's panels in Export: their seams on the preview, and a list with their downloads.
import icons { Icon }
import ../rules/panels { Subject, most_panels }
import ../rules/paper { centimeters }
import ./print_job

fn in_words(cuts: [Subject]) -> Text {
  labels = cuts.map(subject => subject.label)
  last = labels.size - 1
  if last == 0 { labels[0] } else { "{labels[..last].join(", ")} and {labels[last]}" }
}

expect in_words([Subject.dog]) == "a dog"

expect in_words([Subject.person, :basket, :lettering])
  == "a person, a basket and a sign's lettering"

// These go in the preview's picture. Their lines keep their width on the screen as it's zoomed.
pub view SeamMarks(zoom: F64) {
  list = print_job.panels else return
  frame = print_job.paper.frame

  for at in 1..list.size key at {
    path = "M{print_job.paper.x_at(list[at].left)} {frame.bottom}V{frame.top}"
    <g class="seam" class.cutting={not list[at - 1].cuts.is_empty()} stroke-width={2.0 / zoom}>
      <path d={path}/>
      <path d={path} stroke-dasharray={6.0 / zoom}/>
    </g>
  }
}

pub view PanelList() {
  match print_job.panels {
    none => <p class="danger" role="alert">
      "That would take more than {most_panels} panels. Allow wider ones, or make the banner lower."
    </p>
    some(list) if list.is_empty() => {}
    some(list) => <ol class="panel-list" aria-label="Panels">
      for at, panel in list key at {
        <li>
          <div>
            <b>"Panel {at + 1}: {centimeters(panel.width())} cm wide"</b>
            if list.get(at + 1) is some(next) {
              if panel.cuts.is_empty() {
                <small class="muted">"Its seam is at {next.left / 10} cm."</small>
              } else {
                <small class="danger">
                  "Its seam at {next.left / 10} cm cuts {in_words(panel.cuts)}."
                </small>
              }
            }
          </div>
          <button
            class="small"
            aria-label="Download panel {at + 1} of {list.size}"
            disabled={not print_job.can_download_panels}
            on.click={print_job.download_panel(panel, at + 1, list.size)}
          >
            <Icon name={icons.download}/>"Download"
          </button>
        </li>
      }
    </ol>
  }
}
