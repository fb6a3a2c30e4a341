// Shows the whole banner, fits it to a wall, and saves it as one SVG file.
import browser
import icons { Icon }
import extra/zoomable { Zoom, Zoomable }
import widgets/dialog { Dialog }
import ../art/picture { Picture }
import ../rules/banner { length_to_fill, printed_width }
import ../rules/bays { least_width, most_width }
import ../rules/filling
import ../rules/paper { centimeters }
import ../rules/street { Street, most_houses }
import ./editor
import ./panel_list { PanelList, SeamMarks }
import ./print_job
import ./size_fields { SizeFields }
import ./undo_keys
import ./words { meters }

// Why the houses can't be stretched to the wall, if they can't.
fn why_not_stretch(street: Street) -> Text? {
  length = length_to_fill(street, try street.sizes.wall)
  if length > street.longest() {
    reach = centimeters(printed_width(street, street.longest()))
    return "These houses only stretch to {reach} cm. Add some, or make the banner taller."
  }

  if length < street.shortest() {
    reach = centimeters(printed_width(street, street.shortest()))
    return "These houses only shrink to {reach} cm. Remove some, or make the banner lower."
  }

  none
}

fn stretch() {
  if not size_fields.finish() { return }
  wall = editor.street.sizes.wall else return
  editor.stretch_to(length_to_fill(editor.street, wall))
}

fn why_not_fill(street: Street) -> Text? {
  wall = try street.sizes.wall
  room = filling.room(street, wall)
  match try filling.refusal(street, wall) {
    :long_enough => "The street is already long enough."
    :no_more_houses => "A street has at most {most_houses} houses, so no more can be added."
    :too_little_room if room <= 0 => "Your last house's alley leaves no room for another house."
    :too_little_room => "Only {meters(room)} is left, and a house needs {meters(least_width)}."
    :too_much_room => {
      spare = filling.spare_houses(street)
      "There's {meters(room)} to fill, and {spare.with_noun("more house", "more houses")} can only cover {meters(spare * most_width)}. A street has at most {most_houses}."
    }
  }
}

fn fill() {
  if not size_fields.finish() { return }
  wall = editor.street.sizes.wall else return
  if filling.refusal(editor.street, wall) is not none { return }
  filled = filling.fill(editor.street, wall, editor.fresh_luck())
  editor.change(street => street = copy filled)

  // The button is now disabled, so it can't keep the focus.
  Window.focus("export-fit")
}

// A way to make the street fit, with the reason beside it if it's refused.
view Remedy(id: HtmlName, label: Str, refusal: Text?, on.choose) {
  <div class="remedy">
    <button
      disabled={not print_job.has_wall or refusal is not none}
      aria-describedby={id}
      on.click={on.choose()}
    >
      {label}
    </button>
    <p id={id} class="muted" role="status">
      if print_job.has_wall { {refusal else ""} }
    </p>
  </div>
}

pub view ExportDialog(on.close) {
  var zoom = Zoom()

  // With nothing focused, a key wouldn't reach a handler on the dialog.
  task hear_undo_keys {
    window.on_keydown(
      key => if undo_keys.take_action(key) is some(action) { size_fields.undo_or_redo(action) },
      capture: true,
    )
    await until false
  }

  fn close() {
    size_fields.leave()
    on.close()
  }

  (street, paper) = (size_fields.street, print_job.paper)

  <Dialog class="export light" aria-label="Export the banner" on.close={close()}>
    <h2>"Export the banner"</h2>
    <Zoomable label="The whole banner" most={16.0} zoom={edit @zoom}>
      <Picture scene={editor.scene}><SeamMarks zoom={@zoom.scale}/></Picture>
    </Zoomable>
    <SizeFields/>
    <p id="export-fit" class="fit" tabindex="-1" role="status">{words.fit(street) else ""}</p>
    <Remedy
      id="why-not-stretch"
      label="Stretch the street to fit"
      refusal={why_not_stretch(street)}
      on.choose={stretch()}
    />
    <Remedy
      id="why-not-fill"
      label="Fill with houses"
      refusal={why_not_fill(street)}
      on.choose={fill()}
    />
    <PanelList/>
    <footer>
      <p role="status">
        if print_job.has_height {
          <span>
            "One continuous drawing, {centimeters(paper.width)} cm wide and {street.sizes.height} cm high."
          </span>
          if paper.bleed > 0 {
            <span>
              "With {paper.bleed} mm of bleed, the file is {centimeters(paper.file_width())} by {centimeters(paper.file_height())} cm."
            </span>
          }
        }
      </p>
      <button on.click={close()}>"Close"</button>
      <button
        class="primary"
        disabled={not print_job.can_download_banner}
        on.click={print_job.download_banner()}
      >
        <Icon name={icons.download}/>"Download SVG"
      </button>
    </footer>
  </Dialog>
}
